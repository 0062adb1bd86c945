# Reviews

## 2027-01-08, at d529b57
I called the public API from a driver that isn't committed. I tried the ticket's six cases, up to 99 copies, odd bytes and spaces, selections, damaged anchors, a 5 MB line and a table of a million equal rows. On the libraries of Go 1.26.8 and Python 3.11, I added, deleted, swapped and moved lines, and whole Go functions, so the right answer was known. I saw no panic, bad range or slow call, and no cut that broke the ticket's rules.

Go paths below are under its `src/`. Each file is indexed alone, as `a`, unless it says otherwise. Each bug's examples give the same outcome in the plain way, and in following with either format.

### Bugs

**1. When a few lines are deleted, their comments often go to other code that was already there.**

```
1 def delete_user(db, user_id):
2     db.users.remove(user_id)
3     db.commit()
4 def delete_order(db, order_id):
5     db.orders.remove(order_id)
6     db.commit()
7 def delete_invoice(db, invoice_id):
8     db.invoices.remove(invoice_id)
9     db.commit()
```

The right answer in each row is `gone` or `ambiguous`, by rule 10 in NOTES.md: "A deleted line's comment is never placed on a line that was already there."

| File | The comment's line | Lines deleted | The program gave |
|-|-|-|-|
| The one above | 6, in `delete_order` | 4 to 6 | `placed` at a:3, in `delete_user` |
| container/list/list.go | 109, in `remove` | 109 and 110 | `placed` at a:120, in `move` |
| slices/iter.go | 88, `SortStableFunc(s, cmp)` | 81 to 90, its function | `changed` at a:77, the untouched `SortFunc(s, cmp)` of the function above |

It's far more common than the README's table suggests, since the benchmark only deletes 1 line or 17. With all of Go's library indexed, and about 4,200 comments on random lines, this many came back `placed` or `changed`:

| Lines deleted, with the commented one in the middle | 1 | 2 | 3 | 5 | 9 | 17 |
|-|-:|-:|-:|-:|-:|-:|
| Following | 0.0% | 7.2% | 8.4% | 7.4% | 3.3% | 0.3% |
| The plain way | 0.0% | 5.7% | 6.7% | 6.1% | 2.5% | 0.2% |

When a whole Go function was deleted, following did that to about 5% of the 12,771 comments on its lines.

**2. When functions are reordered within a file, a comment goes to another function.** In the file above, comment on line 6, and move lines 4 to 6 to the end. The right answer is `placed` at a:9, or `ambiguous` with it, by rule 6. The program gave `placed` at a:3, in `delete_user`, which didn't move. NOTES.md only excuses that for a move to another file.

In syscall/net_js.go, comment on line 18, in `StopIO`, and swap lines 17 to 20 with lines 21 to 24. The line is now a:22, and the program gave `placed` at a:14, in `Bind`. Swapping two neighboring Go functions put about 1% of 28,000 followed comments on another line, most often another `}`.

**3. When a `}` swaps with its neighbor, its comment can be `changed` on lines that nobody touched.** In flag/example_func_test.go, comment on line 23, and swap lines 22 and 23. The right answer is `placed` at a:22, or `ambiguous` with it, by the README's step 9. The program gave `changed` at a:24-29. With the whole library indexed, internal/fuzz/minimize.go does it too: comment on line 43 and swap it with line 44, and it's `changed` at line 42. It's rare: 8 of some 22,000 swaps were `changed` in the wrong place.

**4. An inverted parity table is `placed`, though every entry changed.** Take the ticket's shop, and after its line 6 add the line `PARITY = [0, 1, 1, 0, …]`, with the parities of 0 to 63. Comment on it, and then turn each 0 into 1 and each 1 into 0, as in going from even parity to odd. The right answer is `changed`, by rule 6, and because `placed` means "The same tokens are here". The program gave `placed` at a:7. A C table of 256 entries does the same, and one of 32 is `changed`. The README warns that the hashes aren't cryptographic, but this edit isn't an attack.

### Known gaps, for the owner to decide
README.md or NOTES.md names each of these. I tried them, and they could hurt a user.

- **The cut can drop the very place that the plain way is sure of.** In cmd/compile/internal/ssagen/intrinsics_test.go, comment on line 830, and move lines 822 to 838 to a new file `b`. The plain way gives `placed` at b:9. Following offers ten wrong places in `a`, and not that one. Should the cut spare it?
- **A list can lose an untouched line to its equal copies.** `a` has the shop 14 times over, and the comment is on line 126. Add a line at the top, and both ways offer ten other copies, and not a:127.
- **A move to another file can leave the comment behind.** In the file of bug 1, comment on line 6, and move lines 4 to 6 to `b`. It's `placed` at a:3, and not at b:3. NOTES.md allows that for following, but the plain way does it too.
- **A short selection stays behind when its line swaps.** In bufio/bufio.go, select `errors` on line 25, and swap lines 25 and 26. Following gives `placed` at a:25, which is now the other line.
- **In a very small file, one added line loses a comment.** `a` is `FROM alpine` and `RUN make`. Comment on line 1, and add `USER app` at the end. It's `gone` in both ways.
- **In the plain way, a copy can take or lose a comment.** Comment on the shop's line 5, and turn `note=` into `why=`. With a new, unedited copy in `b`, it's `placed` at b:5. If instead an old twin is deleted, it's `gone`. Following keeps or offers a:5 in both.
- **Damage to a saved anchor mostly goes unnoticed.** Of the 560 ways to flip one bit in the shop's anchor, 515 were read without an error.
