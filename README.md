# anchors
This package keeps review comments attached to their code when that code is edited, reindented or moved between files. It's for programs such as code review tools. It works on any language, and reads no files itself.

You save an *anchor* of 72 bytes with each comment. It holds a few fingerprints, which are hashes of short runs of tokens in and around the commented code. A token is a word or a punctuation mark. When there's a new revision, those fingerprints vote for where the code is now.

## Using it
In your program's folder, run `stet add PATH_TO_THIS_FOLDER review/anchors`. This program then makes a comment, and finds it again in a new revision:

```stet
import review/anchors { Anchor, File, Index }

const code = "def total(cart):\n  cents = sum(item.price for item in cart)\n  return cents + TAX\n"

fn main() {
  // Index the revision under review, and save an anchor with each comment.
  reviewed = Index([File { path: "shop.py", content: code }])
  saved = reviewed.anchor("shop.py", 2, 2).to_bytes()

  // Index a new revision once, and follow every comment into it. This file was renamed, and the
  // copy doesn't distract from it.
  moved = "import os\n" + code
  revised = Index([
    File { path: "cart.py", content: moved },
    File { path: "vendor/shop.py", content: code },
  ])

  match revised.follow(Anchor.from_bytes(saved), "shop.py", "cart.py") {
    :placed(place) => Console.print("still at {place}")  // This prints "still at cart.py:3".
    :changed(place) => Console.print("edited, at {place}")
    :ambiguous(places) => Console.print("could be at {places.size} places")
    :gone => Console.print("gone")
  }
}
```

There are two ways to find a comment:
- **Follow it if you know which file it's in,** as a review tool does. Give the path that the file had when the anchor was made, and its path now. That's the comment's *own file*, and copies in other files don't count against it. If the file was deleted, give any path that no file has now. Code that moved to another file is still found. Both paths are trusted.
- **Locate it in the plain way if you don't know.** All the files then count the same, so a vendored copy makes a comment ambiguous, and an intact copy can take it from an edited original.

| Call | What it does |
|-|-|
| `Index(files)` | It indexes a revision, on all cores. It fails if a path is repeated, or the files have 4 GiB or more in all. |
| `index.anchor(path, first_line, last_line)` | It makes an anchor for some lines. They count from 1, and the last is included. |
| `index.anchor_bytes(path, start, end)` | It makes one for a selection, which may be part of a line or cross several. |
| `index.follow(anchor, old_path, new_path)` | It follows a comment, and returns one of the outcomes below. |
| `index.locate(anchor)` | It returns one of the same outcomes, in the plain way. |
| `anchor.to_bytes()`, `Anchor.from_bytes(bytes)` | They save an anchor as a `List<u8>`, and read it back. |

| Outcome | What it means |
|-|-|
| `:placed(place)` | The same tokens are here. Only whitespace may differ. |
| `:changed(place)` | The code was edited or replaced, and this is in its place. |
| `:ambiguous(places)` | The votes can't settle it, so you're offered from one to ten places. The best supported is first, except that following puts the own file's before all others. The right one may be missing. |
| `:gone` | There's too little evidence for any place. That doesn't show that the code was deleted. |

A `Place` has a `path`, a `first_line` and `last_line`, and the byte offsets `start` and `end`. To see all four outcomes, run `stet run demo/main.stet` in this folder.

- **Index the whole revision when you make anchors,** or at least the files that you'll search later. That's how an anchor learns what's boilerplate, and which similar code was already there.
- **Make a new anchor after each revision,** from the place that you got, so that small edits don't add up.
- **Keep a saved anchor's bytes safe.** It has no checksum, so a flipped bit may go unnoticed, and can move a comment to an equal line nearby.
- **Don't treat `:placed` as an approval.** The hashes aren't cryptographic, and whitespace can matter, as it does in Python and in strings.

On Go's standard library, which is 90 MB, indexing takes about 0.3 s and following 5,000 comments up to 0.2 s. After one edit there, between 62% and 100% of the followed comments whose code is left get the right place, and at most 0.2% get a wrong one. Most of the rest are ambiguous. [bench/README.md](bench/README.md) has the rates for each edit, [DESIGN.md](DESIGN.md) explains the vote, and [NOTES.md](NOTES.md) has the finer rules.

## Limits
**A comment can be `placed` or `changed` on other code,** and nothing then tells you to check it.
- Each place is judged by one edit at a time. Two small, similar functions that swap can look just like two renames, and a deletion with an insertion can leave an equal line just where yours was.
- Similar code in another file, or over 2,048 tokens away, can take a comment if an edit makes it fit better than it did.
- New text beside a selection may repeat it. Once `)` has become `( ) )`, the comment may be on either.
- An old line that's kept as a code comment usually keeps the review comment, and the live line isn't offered.
- The edges of `changed` code are an estimate. They can miss the edited line, or take in code that it moved past.

**Edited code can still be `placed`.**
- An inverted parity table, with each 0 turned into 1 and each 1 into 0, can keep its hash.
- The bytes C2 A0 count as whitespace, even in GBK or Windows-1251, where they're text.

**A comment can be lost though its code is still there.**
- A short or repeated line is found by its neighbors. It can be `gone` if it moves away alone, or if the untouched code beside it is scarce, repeated or boilerplate. Lines that are added just below it do more harm than those above.
- A comment on many rows of a table can be `gone` once a line is added among or just above them. One added line can lose a comment in a tiny file too.
- A commented range can fall apart when many lines are added within it, so that it's `gone` or its edges are far off.
- A list that's cut to ten can lose the place that the plain way picks, or an untouched line among many equal copies.

**Anchors of 64 or 70 bytes, from earlier releases, still work, but make new ones when you can.** They don't know what code was near theirs.
- They land on other code for up to 7% of comments when a few lines are deleted, 15% of selected words when their line is, and 4% when two functions swap. A renamed word's comment can go to an equal word, and a swapped `}` can be `changed` on other lines.
- An edited copy can take their comment, unless the original has kept its distance from the file's edge. The new text around a wrapped selection doesn't.
- When one of 64 bytes is followed, it's often `ambiguous` if similar code already existed.

## What's proved, and what's only tested
**Once a file's tokens have changed, nothing proves that the place you get is the right one.** The proofs say that the vote keeps its rules. They use a plain model of what tokens and lines are, and the scanner is proved to match it.

### Proved for both ways
- **Every range lies within its file,** even for a damaged anchor. That its lines are the ones that its bytes are on is only tested.
- **Making, following, locating, saving and reading an anchor can't panic.** For `Index(files)`, that's only tested.
- **The order of the files makes no difference** to an index that's accepted, or to whether the files are too large.
- **Reindenting alone never detaches a comment.** If a file keeps its path and its tokens, its comments are `placed` on the same tokens. In the plain way, the exception is another file whose path and tokens have the same 64-bit hash. That an anchor is made for the tokens that you asked for is only tested.
- **A saved anchor reads back the same,** in each format. That an earlier release's anchors still find their code is only tested.
- **`placed` code has as many tokens as the commented code and the same 32-bit hash, and `changed` code doesn't.**
- **A comment on one whole line is never `changed` on the neighbor that it swapped with.** It can still be `changed` farther off.
- **You're never offered more than ten places.** Cutting a longer list never picks a place, adds one, changes their order or drops the first. Below, a place counts as listed if it's in the list before that cut.

### Proved for following
- **Renaming a file alone never detaches a comment.**
- **A comment is `placed` in its own file just when that file, judged alone, places it.** That the other files can't sway that judgment is only tested.
- **A comment only goes to another file if its own has no place for it.** In a list, the own file's places come first. Unless that file gives `placed` or `changed`, all the plain way's places are listed too.

### Proved for the vote
The vote is held unless the comment's file is unchanged. A unique fingerprint is worth 6 points, a repeated one is worth less, and boilerplate is worth nothing.
- **Weak evidence never places a comment.** A place that's picked has at least 14 points, and more than any similar code had when the anchor was made. Its file really has three of the anchor's fingerprints that aren't boilerplate, or one and the commented tokens, which then aren't boilerplate in the files that are judged. Counting how often a fingerprint occurs, and scoring the similar code, are only tested.
- **A tie has no winner.** A place that's picked leads every other by 6 points. That leaves out changed code whose votes all come from one side of it, or say as strongly that it was deleted. If nothing wins, and places in two files would each have 14 points but for new copies, both are listed.
- **A clear winner is picked,** unless it's vetoed as boilerplate or as other code, or a copy of the commented tokens rivals it. A winner that has a rival is never picked. That these checks find the right rivals, and don't stop too many winners, is only tested.
- **A comment is never `placed` on an equal line or selection that was already near yours,** as long as the file is untouched from that copy to its edge. That covers deleting any run of lines. This is for an anchor of 72 bytes, and a copy within 1,024 tokens that didn't overlap your code. That it isn't `changed` on other code is only tested.
- **Untouched code is placed or offered, and never cut from a list, if one side tells where it is.** The fingerprints on that side have to be just where they were, and give it 14 points, more than the similar code had, and more than they give any other place in any file. In following, this is only proved where the own file doesn't give `placed` or `changed`.

The proofs about ties and offers cover only the places that a fingerprint proposed. A fingerprint that's just where it's expected is proved to vote.

### Only tested
These are checked by examples and on random revisions. The tests that use Go's library are skipped unless Go 1.26 is installed, and those of exact edits in it need 1.26.8.
- Moved and edited code is found. Each of the benchmark's edits has limits on its rates, both in Go's library and in made-up code. That covers fingerprints that have drifted, and the edges of changed code.
- The choice of fingerprints, and the table of where they occur, agree with plain versions.
- Following combines its two results as NOTES.md says. If the own file has a place for a new anchor, one of 64 bytes gets a place in that file first too.
- Equal copies are ambiguous, and unrelated code and boilerplate place nothing.
- A stock line such as `}` amid unique code is placed or offered, whatever is added or removed on one side of it, and when it swaps with its neighbor.
- Similar code isn't picked when lines or a file are deleted, a function moves to another file, an edited copy is added, or a selection is replaced or wrapped. When a function moves among others that are much like it, at most 1 comment in 1,000 goes to another.
- Indentation changes no anchor, and no outcome when there are other edits too.
- 100 MB of code, and some very repetitive files, give the right outcomes.
