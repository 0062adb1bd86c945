# anchors
Keeps review comments attached to code that's edited, reindented or moved between files. Each comment gets an anchor of 64 bytes, which holds a few fingerprints of the tokens in and around its code. Given a new revision, those fingerprints vote for where the code is now. It works on any language, and reads no files itself.

Add it to a program with `stet add PATH_TO_THIS_FOLDER review/anchors`.

```stet
import review/anchors { Anchor, File, Index }

const code = "def total(cart):\n  cents = sum(item.price for item in cart)\n  return cents + TAX\n"

fn main() {
  // Index the revision under review, and save an anchor with each comment.
  reviewed = Index([File { path: "shop.py", content: code }])
  saved = reviewed.anchor("shop.py", 2, 2).to_bytes()

  // Index a new revision once, and locate every anchor in it.
  moved = "import os\n" + code
  revised = Index([File { path: "cart.py", content: moved }])
  match revised.locate(Anchor.from_bytes(saved)) {
    :placed(place) => Console.print("still at {place}")  // This prints "still at cart.py:3".
    :changed(place) => Console.print("edited, at {place}")
    :ambiguous(places) => Console.print("could be at {places.size} places")
    :gone => Console.print("gone")
  }
}
```

demo/main.stet shows all four outcomes. Build it with `stet build demo/main.stet -o tmp/demo`.

| Call | What it does |
|-|-|
| `Index(files)` | Indexes a revision, on all cores. It fails if a path is repeated, or the files have 4 GiB or more in all. |
| `index.anchor(path, first_line, last_line)` | Makes an anchor for some lines. They count from 1, and the last is included. |
| `index.anchor_bytes(path, start, end)` | Makes one for a selection, which may be part of a line. |
| `index.locate(anchor)` | Returns one of the outcomes below. |
| `anchor.to_bytes()`, `Anchor.from_bytes(bytes)` | Save an anchor and read it back. core/anchor.stet has the format. |

| Outcome | What it means |
|-|-|
| `:placed(place)` | The same tokens are here. Only whitespace may differ. |
| `:changed(place)` | The code was edited or replaced, and this is in its place. The edges are an estimate, and can take in code that it moved past. |
| `:ambiguous(places)` | The votes can't settle it. The best supported place is first. There may be just one, as when one of two twins is left, and the right one may be missing. |
| `:gone` | There's too little evidence for any place. That doesn't show that the code was deleted. |

A `Place` has a `path`, a `first_line` and `last_line`, and the byte offsets `start` and `end`.

- **Index the whole revision when you make anchors,** or at least the same files that you'll search later. That's how an anchor learns what's boilerplate, and which similar code was already there.
- **Make a new anchor after each revision,** from the place that you got, so that small edits don't add up.
- **Keep a saved anchor's bytes safe.** That's your job, since it has no checksum. A flipped bit may go unnoticed, and can move a comment to an equal line nearby.
- **Don't treat `:placed` as an approval.** The hashes aren't cryptographic, and whitespace can matter, as it does in Python and in strings.

## How it works
1. A token is a word or a punctuation mark. Each run of four tokens gets a rolling hash, and the smallest in each window of four runs is kept as a fingerprint.
2. An anchor keeps eight fingerprints, favoring rare ones, and a hash of the commented tokens. It also notes how well the most similar other code scored.
3. If its file still has the same path and tokens, the anchor is placed without a vote.
4. Otherwise each fingerprint proposes places, and they all vote. A unique one is worth 6 points, a repeated one less, and one that occurs more than 64 times nothing. Finding the commented tokens intact adds up to 12.
5. A place wins with at least 14 points, a lead of 6, and more than the similar code had. It also needs votes from inside the code or from both sides of it, unless it has the commented tokens and those weren't repeated nearby.
6. A winner is refused if it needed the points for intact code and that code is boilerplate. It's also refused if the code's old neighbors have closed the gap close by, and it has nothing that was unique to the code.
7. Copies of the code make each other's fingerprints worth less. So if nothing wins, a place that would have had 14 points without the new copies is still listed, and two of them are ambiguous.
8. If nothing wins, the commented tokens are also listed wherever the code on one side gives them 14 such points. That makes the outcome ambiguous, even with one place. They even stop a winner, if that side fits them better than it fits the winner, and gives them more than the similar code had.
9. A swap can look just like a rewrite. So if a line with just the commented tokens is at or next to an old spot that has 14 such points, the outcome is never `changed` or `gone`. Unless intact code wins, that line is listed, along with the spot if that would have been `changed`. Blank lines don't count.

## Speed and accuracy
On the Go standard library (7,711 files, 90 MB) and four cores, indexing takes about 0.3 s, making 5,000 anchors 0.3 s, and locating them 0.1 s. Indexing code needs up to about eight times its size in memory, and data with a token in every byte needs over twenty times.

This is what became of 5,000 comments on random single lines of that library, which has many vendored, generated and per-platform near copies. A comment on six lines is found more often.

| The edit | Right place | Wrong place | Ambiguous | Gone |
|-|-:|-:|-:|-:|
| The file is reindented | 100% | 0% | 0% | 0% |
| A line is added at the top | 84% | 0.0% | 16% | 0.2% |
| Four lines nearby are added or replaced | 72% | 0.1% | 25% | 3% |
| 20 lines are added just above it | 56% | 0.0% | 38% | 6% |
| 20 lines are added just below it | 48% | 0.0% | 41% | 12% |
| It swaps with the line above or below | 61% | 0.3% | 38% | 0.9% |
| A word in the line is edited | 66% | 0.0% | 27% | 7% |
| Its block moves to a new file | 79% | 0.1% | 20% | 0.8% |
| Its block is deleted | | 0.5% | 26% | 73% |
| Just the line is deleted | | 0.0% | 35% | 65% |

A short or repeated line is found by its neighbors, so it does worse when it's parted from them. **An untouched line can still be `gone`** if the untouched code around it gives it under 14 points. That takes three fairly rare fingerprints, which is often all that an anchor has above a short line. So it happens when:
- its only untouched neighbors are boilerplate, or were already repeated elsewhere
- code is added just below it, and one of those three fingerprints ran on past the end of the line
- it's so near the top or bottom of its file that there's little code on its untouched side
- the code on both sides is edited, or the line moves away alone

To measure your own code, run `stet build bench/main.stet -o tmp/bench`, and then `tmp/bench FOLDER .go 1`.

## What's proved, and what's tested
The proofs use a plain model of what tokens and lines are (core/model.stet), and the scanner is proved to match it. The rules about several calls are in proved.stet.

**Proved:**
- **Every range lies within its file,** in bytes and in lines, whatever the anchor, even a damaged one. That its lines are the ones that its bytes are on is only tested.
- **Making, locating, saving and reading an anchor can't panic.** For `Index(files)`, that's only tested.
- **Reindenting never detaches a comment.** Changing a line's indentation changes no token. If a file keeps its path and its tokens, each of its comments is `placed` on the same tokens, whatever happens to the other files. The exception is another file whose path and tokens have the same 64-bit hash. That an anchor is made for the tokens that you asked for is only tested.
- **The order of the files makes no difference.** Files that are accepted give the very same index in any order, and files that are too large in one order are in all.
- **A saved anchor reads back the same,** and no other bytes are accepted as one.
- **Weak evidence never places a comment,** outside its own unchanged file. A winner has at least 14 points, and more than the similar code had. Those points come from fingerprints that are really in its file, each counted once, and step 5's rule about sides holds. So its file has three of the anchor's fingerprints that aren't boilerplate, or one and the commented tokens, which then aren't boilerplate in the new revision. Counting how often a fingerprint occurs, and scoring the similar code, are only tested.
- **`placed` code has as many tokens as the commented code, with the same 32-bit hash, and `changed` code doesn't.**
- **A tie has no winner.** A winner leads every other place that a fingerprint proposed by 6 points, including places that were pruned or merged. That leaves out changed code whose votes all come from one side of it, or where the votes say at least as strongly that it was deleted.
- **A tie between files is reported.** If nothing wins, and two such places in different files each have 14 points by step 7, the outcome is `ambiguous` and lists both.
- **A clear winner is chosen.** Once the places are merged, one that meets all of step 5 wins unless step 6 refuses it, or step 8 or 9 finds it a rival. That step 6 doesn't refuse too much is only tested.
- **Untouched code is placed or offered, if one side tells where it is.** That means that the fingerprints on that side are just where they were, and give it at least 14 points, more than the similar code had, and more than they give any other place. If nothing wins, the 14 points are enough. An offer never makes anything `placed` or `changed`.
- **A comment on a whole line is never `changed` on the neighbor that it swapped with.** No line of a `changed` place has just the commented tokens, and nor does the nearest line with code above or below it. That a swapped line is listed when nothing wins is only tested.

The proofs about ties and offers start from the places that were proposed, and the votes that were found for them. A fingerprint that's just where it's expected is proved to vote. The rest of the finding is only tested: winnowing, the fingerprint table, fingerprints that have drifted, and the edges of changed code.

**Only tested,** by examples and on random revisions:
- Code that's found in one copy of a revision is ambiguous in two, and both are listed. Two copies within one file aren't told apart if they have the same code around them, and up to 200 copies are ambiguous.
- A stock line such as `}` amid unique code is placed or offered, whatever is added or removed on one side of it, and when it swaps with its neighbor.
- Unrelated code and boilerplate place nothing, from the files to the outcome.
- Deleting lines or a file doesn't hand their comments to similar code that was already there.
- Indentation changes no anchor, and no outcome when there are other edits too.
- Moved and edited code is found. Each kind of edit in the benchmark has a floor for the comments that are found, and ceilings for those that land wrongly or are lost. tests/accuracy.tests checks those on made-up code. test/accuracy.stet holds the table above to within about two points, and half a point or so for wrong places, but is skipped unless Go 1.26 is installed.
- The winnowing and the fingerprint table agree with plain versions.
- 100 MB of code, and some very repetitive files, give the right outcomes (test/scale.stet).
