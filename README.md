# anchors
Keeps review comments attached to code that's edited, reindented or moved between files. Each comment gets an anchor of 72 bytes, which holds a few fingerprints of the tokens in and around its code. Given a new revision, those fingerprints vote for where the code is now. It works on any language, and reads no files itself.

Add it to a program with `stet add PATH_TO_THIS_FOLDER review/anchors`.

```stet
import review/anchors { Anchor, File, Index }

const code = "def total(cart):\n  cents = sum(item.price for item in cart)\n  return cents + TAX\n"

fn main() {
  // Index the revision under review, and save an anchor with each comment.
  reviewed = Index([File { path: "shop.py", content: code }])
  saved = reviewed.anchor("shop.py", 2, 2).to_bytes()

  // Index a new revision once, and follow every comment into it. This file was renamed, and the
  // copy doesn't distract from it.
  moved = "import os\n" + code
  revised = Index([
    File { path: "cart.py", content: moved },
    File { path: "vendor/shop.py", content: code },
  ])

  match revised.follow(Anchor.from_bytes(saved), "shop.py", "cart.py") {
    :placed(place) => Console.print("still at {place}")  // This prints "still at cart.py:3".
    :changed(place) => Console.print("edited, at {place}")
    :ambiguous(places) => Console.print("could be at {places.size} places")
    :gone => Console.print("gone")
  }
}
```

There are two ways to find a comment:
- **Follow it if you know which file it's in,** as a review tool does. Give the path that the file had when the anchor was made, and its path now. That's the comment's *own file*, and copies in other files don't count against it. If the file was deleted, give any path that no file has now. Code that moved to another file is still found. Both paths are trusted.
- **Locate it in the plain way if you don't know,** or can't tell which files were renamed. All the files then count the same, so a vendored copy makes a comment ambiguous, and an intact copy can take it from an edited original.

demo/main.stet shows all four outcomes, in the plain way. Build it with `stet build demo/main.stet -o tmp/demo`.

| Call | What it does |
|-|-|
| `Index(files)` | Indexes a revision, on all cores. It fails if a path is repeated, or the files have 4 GiB or more in all. |
| `index.anchor(path, first_line, last_line)` | Makes an anchor for some lines. They count from 1, and the last is included. |
| `index.anchor_bytes(path, start, end)` | Makes one for a selection, which may be part of a line. |
| `index.follow(anchor, old_path, new_path)` | Returns one of the outcomes below, and favors the file at `new_path`. |
| `index.locate(anchor)` | Returns one of the same outcomes, in the plain way. |
| `anchor.to_bytes()`, `Anchor.from_bytes(bytes)` | Save an anchor and read it back. The bytes are a `List<u8>`, and core/anchor.stet has the format. |

| Outcome | What it means |
|-|-|
| `:placed(place)` | The same tokens are here. Only whitespace may differ. |
| `:changed(place)` | The code was edited or replaced, and this is in its place. The edges are an estimate, and can take in code that it moved past. |
| `:ambiguous(places)` | The votes can't settle it. There are ten places at most, and a list of ten may have been cut. The best supported place is first, except that following puts the own file's before all others. There may be just one, as when one of two twins is left, and the right one may be missing. |
| `:gone` | There's too little evidence for any place. That doesn't show that the code was deleted. |

A `Place` has a `path`, a `first_line` and `last_line`, and the byte offsets `start` and `end`.

- **Index the whole revision when you make anchors,** or at least the same files that you'll search later. That's how an anchor learns what's boilerplate, and which similar code was already there.
- **Make a new anchor after each revision,** from the place that you got, so that small edits don't add up.
- **Anchors of 64 or 70 bytes, from earlier releases, still work** and save to the same bytes. But they hold too little for step 10 and most of step 11, so **make new ones when you can.** After a deletion or a move they land on other code about as often as they did: up to 7% of comments when a few lines are deleted, 15% of selected words when their line is, and 4% when two functions swap. A renamed word's comment can still go to an equal word. They do get the fix for a wrapped selection, and the one for an edited copy if the original has kept its distance from the file's edge.
- **Those of 64 bytes are from before there was following.** They can be followed too, but where similar code already existed they're often `ambiguous`.
- **Keep a saved anchor's bytes safe.** That's your job, since it has no checksum. A flipped bit may go unnoticed, and can move a comment to an equal line nearby.
- **Don't treat `:placed` as an approval.** The hashes aren't cryptographic, and whitespace can matter, as it does in Python and in strings.

## How it works
1. A token is a word or a punctuation mark. Each run of four tokens gets a rolling hash, and the smallest in each window of four runs is kept as a fingerprint.
2. An anchor keeps eight fingerprints, favoring rare ones, and a hash of the commented tokens. It also notes how well the most similar other code scored. It has that score and the fingerprints' worth twice: for the whole revision, and for its own file alone. And it notes what the code *nearby*, within 2,048 tokens, had in common with it.
3. If its file still has the same path and tokens, the anchor is placed without a vote.
4. Otherwise each fingerprint proposes places, and they all vote. A unique one is worth 6 points, a repeated one less, and one that occurs more than 64 times nothing. Finding the commented tokens intact adds up to 12.
5. A place wins with at least 14 points, a lead of 6, and more than the similar code had. It also needs votes from inside the code or from both sides of it, unless it has the commented tokens and those weren't repeated nearby.
6. A winner is refused if it needed the points for intact code and that code is boilerplate. It's also refused if the code's old neighbors have closed the gap close by, and it has nothing that was unique to the code.
7. Copies of the code make each other's fingerprints worth less. So if nothing wins, a place that would have had 14 points without the new copies is still listed, and two of them are ambiguous.
8. If nothing wins, the commented tokens are also listed wherever the code on one side gives them 14 such points. That makes the outcome ambiguous, even with one place. They even stop a winner, if that side fits them better than it fits the winner, and gives them more than the similar code had.
9. A swap can look just like a rewrite. So if a line with just the commented tokens is at or next to an old spot that has 14 such points, the outcome is never `changed` or `gone`. Unless intact code wins, that line is listed, along with the spot if that would have been `changed`. Blank lines don't count.
10. When code is cut out, similar code on one side gains its neighbors on the other. So each end of a winner is judged by itself, by the fingerprints inside the code and beyond that end. They *identify* a place if it has one that no other place nearby had, or more than any had. Both ends have to identify the winner, allowing for up to 256 tokens added in between, or fewer removed than would bring an old copy there. A file's edge stands in for code that was next to it. Otherwise the winner may be other code, and the outcome is ambiguous. This isn't asked of a winner that has tokens or a fingerprint that only the commented code had, nor of an intact end that had no copy beyond it.
11. The outcome is also ambiguous if a copy of the commented tokens near the winner may be the original. It may be if:
    - an end identifies it, unless the winner is intact and that end fits it strictly better, or fits the copy only from inside
    - it has all of one end's fingerprints, and is as far as before from the top of the file, or from a bottom that was under 255 tokens away
    - it's a selection, and is within about 64 tokens of a changed winner, unless that edge of the winner is certain and the copy may be an old one

That's the plain way. Following places the comment at once if the own file has the same tokens as before, under any path. Otherwise it takes steps 4 to 11 in the own file alone, where whatever was boilerplate in the whole old revision is still worth nothing. Then:

| The own file gives | The outcome is |
|-|-|
| `placed` | That. |
| `changed` | That, unless the plain way gives `placed` in another file. Then it's `ambiguous` with both. |
| `ambiguous` | That, with the plain way's other places added. |
| `gone`, or is missing | The plain way's. If that's `placed` or `changed` in the own file, it's `ambiguous` with that one place. |

Last, in either way, a list of more than ten places is cut to ten by dropping places from its end. The outcome doesn't say how many. An untouched copy of the commented code is spared if one side *points to* it, by giving it at least 14 points and more than any other such copy. Following also spares one that a side points to in the own file alone.

Both ways use the same eight fingerprints, so old copies in other files can still sway which ones are chosen.

## Speed and accuracy
On the Go standard library (7,711 files, 90 MB) and four cores, indexing takes about 0.3 s, making 5,000 anchors 0.3 s, locating them 0.1 s, and following them 0.06 to 0.2 s. Indexing code needs up to about eight times its size in memory, and data with a token in every byte needs over twenty times.

This is what became of 5,000 comments on random single lines of that library, which has many vendored, generated and per-platform near copies. A comment on six lines is found more often. Each cell has the rate for following, and then the plain way's.

| The edit | Right place | Wrong place | Ambiguous | Gone |
|-|-:|-:|-:|-:|
| The file is reindented | 100% / 100% | 0% / 0% | 0% / 0% | 0% / 0% |
| A line is added at the top | 96% / 83% | 0.0% / 0.0% | 4% / 17% | 0.1% / 0.2% |
| Four lines nearby are added or replaced | 87% / 70% | 0.1% / 0.0% | 12% / 27% | 2% / 3% |
| The line above or below is deleted | 87% / 72% | 0.0% / 0.0% | 13% / 27% | 0.6% / 1% |
| 20 lines are added just above it | 71% / 56% | 0.0% / 0.0% | 25% / 38% | 4% / 6% |
| 20 lines are added just below it | 62% / 47% | 0.0% / 0.0% | 30% / 41% | 8% / 12% |
| It swaps with the line above or below | 74% / 61% | 0.0% / 0.0% | 26% / 38% | 0.5% / 0.9% |
| A word in the line is edited | 82% / 65% | 0.0% / 0.0% | 12% / 28% | 6% / 7% |
| A word in it is renamed all through the file | 90% / 72% | 0.1% / 0.0% | 6% / 22% | 4% / 6% |
| The line is rewritten | 79% / 61% | 0.0% / 0.0% | 14% / 30% | 7% / 9% |
| Its function swaps with the one above or below | 78% / 70% | 0.2% / 0.3% | 21% / 28% | 0.7% / 1% |
| Its function is copied just below, with a new name and that line edited | 70% / 61% | 0.0% / 0.0% | 30% / 39% | 0.0% / 0.0% |
| Its block of 17 lines moves to a new file | 76% / 77% | 0.0% / 0.0% | 23% / 22% | 0.8% / 0.8% |
| Just the line is deleted | | 0.0% / 0.0% | 35% / 35% | 65% / 65% |
| 2 lines are deleted: it and the next | | 0.0% / 0.0% | 38% / 37% | 62% / 63% |
| 3 lines are deleted, with it in the middle | | 0.0% / 0.0% | 38% / 37% | 62% / 63% |
| 5 lines are deleted | | 0.0% / 0.0% | 36% / 35% | 64% / 65% |
| 9 lines are deleted | | 0.0% / 0.0% | 31% / 31% | 69% / 69% |
| Its block is deleted | | 0.0% / 0.0% | 27% / 27% | 73% / 73% |
| A word is selected, and a line is added at the top | 95% / 82% | 0.0% / 0.0% | 5% / 18% | 0.2% / 0.2% |
| A word is selected, and then renamed | 94% / 79% | 0.0% / 0.0% | 5% / 20% | 0.8% / 2% |
| A word is selected, and then wrapped in a call | 88% / 72% | 0.0% / 0.0% | 10% / 25% | 2% / 2% |
| A word is selected, and its line is deleted | | 0.0% / 0.0% | 45% / 44% | 55% / 56% |

A rate of 0.0% stands for at most two comments.

### What can still go wrong
**A comment can still be `placed` or `changed` on other code,** and nothing then tells you to check it. We know of these ways:
- Small functions that are much alike are reordered. If no fingerprint has what sets them apart, that looks just like renaming them.
- The similar code was in another file, or over 2,048 tokens away, and an edit makes it fit better than it did. Step 10 doesn't know about it.
- There are several edits around the comment, such as a deletion and an insertion that leave an equal line just where yours was.
- New text beside a selection repeats it. Once `)` has become `( ) )`, the comment may be on either.
- The edges of `changed` code are an estimate, and can miss the edited line.

**In return for fewer wrong places, some comments are `ambiguous` though the right place won the vote.** That's up to 3% of those above, mostly in repetitive code, or when a repeated line loses the line next to it.

**A cut list may have lost the right place.** In following, that happens to 1.6% of these comments when their block moves, and under 0.1% for any other edit. In the plain way it's up to 1.9%.

A short or repeated line is found by its neighbors, so it does worse when it's parted from them. **An untouched line can still be `gone`** if the untouched code around it gives it under 14 points. That takes three fairly rare fingerprints, which is often all that an anchor has above a short line. So it happens when:
- its only untouched neighbors are boilerplate, or were already repeated elsewhere
- code is added just below it, and one of those three fingerprints ran on past the end of the line
- it's so near the top or bottom of its file that there's little code on its untouched side
- the code on both sides is edited, or the line moves away alone

To measure your own code, run `stet build bench/main.stet -o tmp/bench`, and then `tmp/bench FOLDER .go 1`.

## What's proved, and what's tested
The proofs use a plain model of what tokens and lines are (core/model.stet), and the scanner is proved to match it. The rules about several calls are in proved.stet. Points and steps are those of "How it works".

**Once a file's tokens have changed, nothing proves that the place you get is the right one.** The proofs say that the vote keeps its rules. Similar code can still win it, as "What can still go wrong" says.

**Proved for both ways,** and every format:
- **Every range lies within its file,** in bytes and in lines, whatever the anchor, even a damaged one. That its lines are the ones that its bytes are on is only tested.
- **Making, following, locating, saving and reading an anchor can't panic.** For `Index(files)`, that's only tested.
- **The order of the files makes no difference.** Files that are accepted give the very same index in any order, and files that are too large in one order are in all.
- **Reindenting alone never detaches a comment.** If a file keeps its path and its tokens, each of its comments is `placed` on the same tokens, whatever happens to the other files. In the plain way, the exception is another file whose path and tokens have the same 64-bit hash. That an anchor is made for the tokens that you asked for is only tested.
- **A saved anchor reads back the same.** Damaged bytes aren't always refused, and usually read as a different anchor. That an earlier release's anchors still find their code is only tested.
- **`placed` code has as many tokens as the commented code, with the same 32-bit hash, and `changed` code doesn't.** The tokens themselves aren't compared, so a rare edit that keeps the hash is still `placed`.
- **A comment on one whole line is never `changed` on the neighbor that it swapped with.** No line in a `changed` place, or next to it, has just the commented tokens. That the swapped line is placed or offered is only tested, and the comment can still be `changed` farther off.
- **You're never offered more than ten places.** A longer list is cut to exactly ten, and no other outcome is touched.
- **A cut never picks a place or adds one.** The outcome is still `ambiguous`. It keeps the full list's first places, and any that a side points to, in the same order. The very first always stays.

Where the rest of this page says that a place is listed or offered, that's in the full list, before any cut.

**Proved for following,** in every format:
- **Renaming alone never detaches a comment.** If the own file has the same tokens as before, the comment is `placed` on the same tokens, whatever happens to the other files.
- **If the own file, judged alone, gives `placed`, that's the outcome,** and nothing else places a comment in that file. That the other files can't sway that judgment is only tested.
- **The own file's places come first,** even after a cut. Unless it gives `placed` or `changed`, all the plain way's places are listed too.
- **A comment only goes to another file if its own has no place for it.** Then it gets the plain way's outcome.

**Proved for the vote,** which is held unless the comment's file is unchanged. The plain way holds it in all the files, and following holds it first in the own file alone.
- **Weak evidence never places a comment.** A winner has at least 14 points, more than the similar code had, and meets step 5's rule about sides. Each fingerprint that votes for it is really in its file, and counts once. So that file has three of the anchor's fingerprints that aren't boilerplate, or one and the commented tokens, which then aren't boilerplate either. Counting how often a fingerprint occurs, and scoring the similar code, are only tested. So is refusing, in the own file, commented tokens that are boilerplate in other files.
- **A tie has no winner.** A winner leads every other place by 6 points. That leaves out changed code whose votes all come from one side of it, or where the votes say at least as strongly that it was deleted.
- **A tie between files is reported.** If nothing wins, and two such places in different files each have 14 points by step 7, the outcome is `ambiguous` and lists both.
- **A clear winner is chosen.** A place that meets all of step 5 wins, unless step 6 or 10 refuses it, or step 8, 9 or 11 finds it a rival. That steps 6, 10 and 11 don't stop too many is only tested.
- **A comment is never `placed` on an equal line or selection that was already near yours,** whatever is done on your side of it, as long as the file is untouched from there to its top or bottom. That covers deleting any run of lines. This is for an anchor of 72 bytes, and a copy within 1,024 tokens that didn't overlap your code. That it isn't `changed` on other code is only tested.
- **A winner that has a rival by step 11 is never picked, and all its rivals are listed.** That those rivals include an untouched original, or a selection that was wrapped, is only tested.
- **Untouched code is placed or offered, if one side tells where it is.** The fingerprints on that side have to be just where they were, and give it at least 14 points, more than the similar code had, and more than they give any other place. Such code is never cut from a list. If nothing wins, the 14 points are enough to be listed. An offer never makes anything `placed` or `changed`. This goes by the points in all the files, and in following it's only proved where the own file doesn't give `placed` or `changed`.

The proofs about ties, offers and what a side points to cover only the places that a fingerprint proposed, with the votes that were found for them. A fingerprint that's just where it's expected is proved to vote. The rest of the finding is only tested: winnowing, the fingerprint table, fingerprints that have drifted, and the edges of changed code.

**Only tested,** by examples and on random revisions:
- Following gives what the table of its rules says, compared with locating in an index of the own file alone. Adding, editing and deleting other files doesn't change a comment that's placed in its own.
- If the own file has a place for a new anchor, an anchor of 64 bytes gets a place in that file first too.
- In the plain way, code that's found in one copy of a revision is ambiguous in two, and both are listed. Two copies within one file aren't told apart if they have the same code around them, and up to 200 copies are ambiguous.
- A stock line such as `}` amid unique code is placed or offered in both ways, whatever is added or removed on one side of it, and when it swaps with its neighbor. On real code a swap has been seen to go wrong (REVIEWS.md, bug 3).
- Unrelated code and boilerplate place nothing, from the files to the outcome.
- Deleting lines or a file doesn't hand their comments to similar code that was already there.
- Among functions that are much alike, no other code is picked when lines are deleted, a function moves to another file, an edited copy is added, or a selection is replaced or wrapped. When a function moves within its file, at most 1 comment in 1,000 goes to another. test/lookalikes.stet has such edits in real code, but is skipped unless Go 1.26.8 is installed.
- Indentation changes no anchor, and no outcome when there are other edits too.
- Moved and edited code is found. In each way, each kind of edit in the benchmark has a floor for the comments that are found, and ceilings for those that land wrongly or are lost. tests/accuracy.tests checks those on made-up code. test/accuracy.stet holds the table above to within about two points, and half a point or so for wrong places, but is skipped unless Go 1.26 is installed.
- The winnowing and the fingerprint table agree with plain versions.
- 100 MB of code, and some very repetitive files, give the right outcomes (test/scale.stet).
