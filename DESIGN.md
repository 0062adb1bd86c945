# How it works
This page is for someone who wants to change the package, or to know why a comment got its outcome. README.md says how to use it, and NOTES.md has the rules that it has to keep. The files that are named here are in core/.

## Making an anchor
A token is a word or a punctuation mark (tokens.stet). Each run of four tokens gets a rolling hash, and the smallest in each window of four runs is kept as a fingerprint (winnow.stet). An index has a table of where each fingerprint occurs (revision.stet and postings.stet).

An anchor keeps a hash of the commented tokens, and up to eight fingerprints from in and around them, favoring rare ones (choose.stet). The code calls those its *marks*. Both ways of finding a comment use the same marks, so old copies in other files can sway which ones are chosen.

It also notes what each mark was worth, and how well the most similar other code scored. That code is its *look-alike*. Each saved format holds more than the last (anchor.stet and saving.stet):

| Format | Bytes | What it adds |
|-|-|-|
| First | 64 | The marks' worth and the look-alike's score in the whole revision. |
| Second | 70 | The same for the comment's own file alone, which following uses. |
| Third | 72 | What the code *nearby*, within 2,048 tokens, had in common with the commented code (survey.stet). |

## Finding it again
If the comment's file still has the same path and tokens, the comment is placed at once (home.stet). In following, the path may have changed. Otherwise there's a vote, which judge.stet takes through these steps.

1. **The marks propose places, and they all vote on each** (votes.stet and search.stet). A unique mark is worth 6 points, a repeated one less, and one that occurs more than 64 times nothing. Finding the commented tokens intact adds up to 12.
2. **A place wins** with at least 14 points, a lead of 6, and more than the look-alike had (verdict.stet). It also needs votes from inside the code or from both sides of it, unless it has the commented tokens and those weren't repeated nearby.
3. **A winner is vetoed** for any of three reasons (vetoes.stet):
   - It needed the points for intact code, and that code is boilerplate.
   - The code's old neighbors have closed the gap close by, and it has nothing that was unique to the code.
   - It may be other code that was there all along, as the next section explains. Such a winner is still listed, so the outcome is ambiguous.
4. **A winner that has a rival is ambiguous too** (rivals.stet). A rival is a copy of the commented tokens, of one of these kinds:
   - It's a whole line at or next to a changed winner, since a swap can look just like a rewrite. Blank lines don't count.
   - The code on one side gives it 14 points and more than the look-alike had, and fits it better than it fits the winner.
   - It's nearby and an end identifies it, unless the winner is intact and that end fits the winner strictly better, or fits the copy only from inside.
   - It's nearby, has all of one end's marks, and is as far as before from the top of the file, or from a bottom that was under 255 tokens away.
   - It's a selection within about 64 tokens of a changed winner, unless that edge of the winner is certain and the copy may be an old one.
5. **If nothing wins, places may still be offered** (verdict.stet and offers.stet). Copies of the code make each other's marks worth less, so these go by the points that a place would have had without any new copies:
   - A place that has 14 such points is listed, and two of them are ambiguous.
   - The commented tokens are listed wherever the code on one side gives them 14 such points. That makes the outcome ambiguous, even with one place.
   - So is a line with just those tokens, if it's at or next to an old spot that has 14 such points.

The plain way holds this vote in all the files. Following first holds it in the own file alone (own_file.stet), and then combines the two results. Last, a long list is cut to ten places (shortlist.stet and spared.stet). NOTES.md has the rules for combining and cutting.

## Telling the code from other code nearby
When code is cut out, similar code on one side gains its neighbors on the other. So each end of a winner is judged by itself, by the marks inside the code and beyond that end (ends.stet). They *identify* a place if it has one that no other place nearby had, or more than any had.

Both ends have to identify the winner, allowing for up to 256 tokens added in between, or fewer removed than would bring an old copy there. A file's edge stands in for code that was next to it. This isn't asked of a winner that has tokens or a mark that only the commented code had, nor of an intact end that had no copy beyond it.

The first two formats don't know what was nearby, so they get neither this veto nor the rivals that an end identifies. `veto_of` and `may_be_original` are where that's decided.

## Where the checks are
model.stet, evidence.stet and running.stet say in plain terms what the code has to compute. They repeat its logic and its numbers on purpose, so that one slip can't change both. Don't merge them with the code.

Outside core/, each file in tests/ is about one thing that a caller sees, and those with `random` in their names draw their own inputs. The scripts in test/ use real code and large inputs. support/ has what the tests share with the benchmark.
