# Reviews
Bugs 1, 2, 5, 6 and 7 have since been fixed for new anchors. README.md says what can still go wrong.

## 2027-01-08, at d529b57
I called the public API from a driver that isn't committed. I tried the ticket's six cases, up to 99 copies, odd bytes and spaces, selections, damaged anchors, a 5 MB line and a table of a million equal rows. On the libraries of Go 1.26.8 and Python 3.11, I added, deleted, swapped and moved lines, and whole Go functions, so the right answer was known. I saw no panic, bad range or slow call, and no cut that broke the ticket's rules.

Go paths below are under its `src/`. Each file is indexed alone, as `a`, unless it says otherwise. Each bug's examples give the same outcome in the plain way, and in following with either format.

### Bugs

**1. When a few lines are deleted, their comments often go to other code that was already there.**

```
1 def delete_user(db, user_id):
2     db.users.remove(user_id)
3     db.commit()
4 def delete_order(db, order_id):
5     db.orders.remove(order_id)
6     db.commit()
7 def delete_invoice(db, invoice_id):
8     db.invoices.remove(invoice_id)
9     db.commit()
```

The right answer in each row is `gone` or `ambiguous`, by rule 10 in NOTES.md: "A deleted line's comment is never placed on a line that was already there."

| File | The comment's line | Lines deleted | The program gave |
|-|-|-|-|
| The one above | 6, in `delete_order` | 4 to 6 | `placed` at a:3, in `delete_user` |
| container/list/list.go | 109, in `remove` | 109 and 110 | `placed` at a:120, in `move` |
| slices/iter.go | 88, `SortStableFunc(s, cmp)` | 81 to 90, its function | `changed` at a:77, the untouched `SortFunc(s, cmp)` of the function above |

It's far more common than the README's table suggests, since the benchmark only deletes 1 line or 17. With all of Go's library indexed, and about 4,200 comments on random lines, this many came back `placed` or `changed`:

| Lines deleted, with the commented one in the middle | 1 | 2 | 3 | 5 | 9 | 17 |
|-|-:|-:|-:|-:|-:|-:|
| Following | 0.0% | 7.2% | 8.4% | 7.4% | 3.3% | 0.3% |
| The plain way | 0.0% | 5.7% | 6.7% | 6.1% | 2.5% | 0.2% |

When a whole Go function was deleted, following did that to about 5% of the 12,771 comments on its lines.

**2. When functions are reordered within a file, a comment goes to another function.** In the file above, comment on line 6, and move lines 4 to 6 to the end. The right answer is `placed` at a:9, or `ambiguous` with it, by rule 6. The program gave `placed` at a:3, in `delete_user`, which didn't move. NOTES.md only excuses that for a move to another file.

In syscall/net_js.go, comment on line 18, in `StopIO`, and swap lines 17 to 20 with lines 21 to 24. The line is now a:22, and the program gave `placed` at a:14, in `Bind`. Swapping two neighboring Go functions put about 1% of 28,000 followed comments on another line, most often another `}`.

**3. When a `}` swaps with its neighbor, its comment can be `changed` on lines that nobody touched.** In flag/example_func_test.go, comment on line 23, and swap lines 22 and 23. The right answer is `placed` at a:22, or `ambiguous` with it, by the README's step 9. The program gave `changed` at a:24-29. With the whole library indexed, internal/fuzz/minimize.go does it too: comment on line 43 and swap it with line 44, and it's `changed` at line 42. It's rare: 8 of some 22,000 swaps were `changed` in the wrong place.

**4. An inverted parity table is `placed`, though every entry changed.** Take the ticket's shop, and after its line 6 add the line `PARITY = [0, 1, 1, 0, …]`, with the parities of 0 to 63. Comment on it, and then turn each 0 into 1 and each 1 into 0, as in going from even parity to odd. The right answer is `changed`, by rule 6, and because `placed` means "The same tokens are here". The program gave `placed` at a:7. A C table of 256 entries does the same, and one of 32 is `changed`. The README warns that the hashes aren't cryptographic, but this edit isn't an attack.

### Known gaps, for the owner to decide
README.md or NOTES.md names each of these. I tried them, and they could hurt a user.

- **The cut can drop the very place that the plain way is sure of.** In cmd/compile/internal/ssagen/intrinsics_test.go, comment on line 830, and move lines 822 to 838 to a new file `b`. The plain way gives `placed` at b:9. Following offers ten wrong places in `a`, and not that one. Should the cut spare it?
- **A list can lose an untouched line to its equal copies.** `a` has the shop 14 times over, and the comment is on line 126. Add a line at the top, and both ways offer ten other copies, and not a:127.
- **A move to another file can leave the comment behind.** In the file of bug 1, comment on line 6, and move lines 4 to 6 to `b`. It's `placed` at a:3, and not at b:3. NOTES.md allows that for following, but the plain way does it too.
- **A short selection stays behind when its line swaps.** In bufio/bufio.go, select `errors` on line 25, and swap lines 25 and 26. Following gives `placed` at a:25, which is now the other line.
- **In a very small file, one added line loses a comment.** `a` is `FROM alpine` and `RUN make`. Comment on line 1, and add `USER app` at the end. It's `gone` in both ways.
- **In the plain way, a copy can take or lose a comment.** Comment on the shop's line 5, and turn `note=` into `why=`. With a new, unedited copy in `b`, it's `placed` at b:5. If instead an old twin is deleted, it's `gone`. Following keeps or offers a:5 in both.
- **Damage to a saved anchor mostly goes unnoticed.** Of the 560 ways to flip one bit in the shop's anchor, 515 were read without an error.

## 2027-01-08, at 35e8e48
The code is the same as in the review above, so its bugs stand, and these go on from its numbers. I looked where it and the benchmark look least: edits in and around selections, comments on 2 to 100 lines, and new code that resembles the commented code. I used an uncommitted driver on Go 1.26.8's library, and tried one-line comments on Python, assembly and C headers too.

These held up:
- Python's real upgrades from 3.10 to 3.11 to 3.12. No comment was misplaced or `gone` among 222,000 that had 15 untouched lines on each side. Closer to an edit, 0.1% went to another line than a diff gives, and 0.25% were `gone`.
- Deleting the comment's file. None of 15,000 one-line comments was handed to another file.
- CRLF, a byte order mark, a missing last newline, a million files, a comment on 500,000 lines and five million blank lines. I saw no panic or slow call.

Go paths are under its `src/`, and each example's file is indexed alone, as `a`. The outcome is the same in the plain way and in following with either format, unless it says otherwise. Rates are for following, with the whole library indexed and one comment and one edit in each file. "The shop" is in TICKET.md.

### Bugs

**5. When a line is deleted, a comment on part of it often goes to another line.** Select some text on the shop's line 5, `gateway.reverse(payment.token, note=reason)`, and delete that line. The right answer is `gone` or `ambiguous`, by rule 10. NOTES.md only excuses selections from rule 9, and a comment on the whole line is `gone`.

| The selection | The program gave |
|-|-|
| `payment` | `placed` at a:5, on the `payment` in the old line 6 |
| `gateway` | `changed` at a:3, on the untouched `if` |
| `note=reason` | `changed` at a:4, on the untouched `order.id` |

That happens to 20% of selections of one word, 11% of three tokens and 8% of six, out of about 5,700 each. Unlike bug 1, it takes just one deleted line, for which the README's table has 0.0%.

**6. When a function is copied and the copy is edited, a comment on the untouched original can go to the copy.** In hash/fnv/fnv.go, comment on line 53, the `return &s` of `New32a`. After line 54, add a blank line and this:

```
func NewOther32a() hash.Hash32 {
	var s sum32a = offset32
	return &t
}
```

The right answer is `placed` at a:53, or `ambiguous` with it, by rules 6 and 8. Nothing in that function or above it has changed. The program gave `changed` at a:58, in the new function, so the reviewer is told that their line was edited.

In image/png/writer_test.go, comment on line 287, and add a blank line and a copy of lines 281 to 289 after them. Name the copy `BenchmarkSubEncodeGray`, and turn the `img` in its `Encode` call into `sub`. That gave `changed` at a:297. Of 4,110 such copies, 0.9% took the comment when they went below the original, and 0.2% when they went above.

**7. A small edit at a selection can put its comment on other text.**

| File | Selection | Edit | The right answer, by rule 6 | The program gave |
|-|-|-|-|-|
| cmd/compile/internal/ssa/rewriteCond_test.go | `x64` on line 190 | It becomes `uint64(x64)` | `placed` on `x64`, or a place that includes it | `changed`, on just the new `)` |
| runtime/unsafe.go | `len` on line 102 | It becomes `length` | `changed` on `length`, or `ambiguous` with it | `placed` at a:101, on that line's `len` |

Wrapping a selected word in a call does the first to about 3% of selections. The second is about 0.1%, but it hides that the commented word was edited.

**8. A comment on many rows of a table can be `gone` when one line is added among them.** In cmd/internal/obj/s390x/asmz.go, comment on lines 108 to 127, and add `// note` after line 117. The right answer is `changed` at a:108-128, or `ambiguous` with it, by rule 6, since all 20 lines are still there. The program gave `gone`, in following and in the plain way. Following an anchor in the first format does offer a:108-128 first. It's also `gone` for lines 311 to 410 of image/color/palette/palette.go, with that line added after 360. One added line loses 0.1% of comments on 20 lines, and 0.6% of those on 100.

**9. In GBK or Windows-1251, some text is taken for whitespace.** NOTES.md allows "any encoding that extends ASCII". Turn the shop's `note=reason` into `note="X"`, and comment on line 5. Then add the bytes C2 A0 before the `X`. Those are 聽 in GBK, and `В` with a no-break space in Windows-1251. The right answer is `changed`, since `placed` means that only whitespace differs. The program gave `placed` at a:5. It's the least of these, since few edits add only such bytes.

### Known gaps, for the owner to decide
- **A comment on several lines copes badly with 20 lines added among them.** On two lines, 24% are `gone`, though both lines are untouched. On six, 58% are `changed` with edges that are over three lines off. The README only says that edges are an estimate, and that a comment on six lines is found more often.
- **A hundred untouched lines can be `gone`.** With the whole library indexed, comment on lines 3523 to 3622 of vendor/golang.org/x/net/idna/tables13.0.0.go, and add `v1 = f2(x, 1)` just above them. Following and the plain way give `gone`, though following in the first format offers just the right place. The README warns of this for a short or repeated line.
- **If the old line is kept as a code comment, it usually keeps the review comment.** Edit a line, and leave `// ` and its old text above it. Two thirds of comments are `changed` on the dead line alone, and the live one isn't offered. No page names this, and an owner could want it.
