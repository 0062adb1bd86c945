# Notes

## Rules that must always hold
These hold both for following and for the plain way.

1. Reindenting my code never detaches a comment from it.
2. When two places fit my comment equally well, I'm told that it's ambiguous, and neither is picked for me. In following, being in the comment's own file tells two equal copies apart, and two within it are still ambiguous.
3. My comment is never put somewhere on weak evidence, such as boilerplate.
4. Every range that I get lies within its file.
5. The order in which I list the files makes no difference.
6. A comment follows its code when the code is moved or edited, and I'm told if the code changed.
7. An anchor takes at most 72 bytes, and works the same after I've saved it and read it back. One that an earlier release saved still reads, and saves to the same bytes.
8. If my line is untouched, and the code on one side of it is untouched and enough to tell where it is, my comment is placed on it or I'm offered it.
9. When my line swaps with its neighbor, my comment isn't put on the neighbor.
10. When I delete a run of lines, a comment on one of them, or on a selection in one, is never placed on equal code that was already nearby. An anchor that an earlier release saved holds too little for this, and similar code farther off is only refused if it fits no better than it did.

These hold for following, even with an anchor that an earlier release saved.

11. If my comment is placed in its own file, then adding, editing or deleting other files never changes that.
12. If its own file has a place for my comment, I get that place or I'm offered it first. The comment never silently goes to another file.
13. Renaming a file never detaches a comment.

These hold in both ways, and for anchors in any format.

14. I'm never offered more than ten places.
15. Shortening a list never picks a place for me, and never offers me one that the full list didn't have.

These hold in both ways, for anchors of 72 bytes. "Nearby" is within 2,048 tokens.

16. When the evidence can't tell my lines or my selection from other code that was already there, that code is never picked for me. For nearby code, each end of mine has to tell them apart. For the rest, the total has to. This is judged by one edit at a time, since any place could be other code after enough edits.
17. If my line is untouched, and the code on one side is untouched and enough to tell where it is, an edited copy never takes my comment.
18. If the text that I selected is still at its spot, my comment is never put on just the new text beside it. Where the new text repeats mine, either may count as mine.

## Other rules
- Following takes the path that the comment's file had when the anchor was made, and its path now, and trusts both. The file at the second is the own file. If that has the same tokens as before, the comment is `placed` on the same tokens.
- Otherwise the own file is judged alone. Copies in other files count for nothing, and nor does what was boilerplate in the whole revision when the anchor was made. Then:
  - `placed` stands.
  - `changed` stands, unless the plain way gives `placed` in another file. Then it's `ambiguous` with those two, the own file's first.
  - `ambiguous` stands, and the plain way's other places are added after the own file's, in their order.
  - `gone`, or no file at that path, gives the plain way's outcome. If that's `placed` or `changed` in the own file, it's `ambiguous` with that one place.
  - In any list, all the places in the own file come before those in other files, even one that only the plain way lists.
- A place that wins the vote but may be other code, or may be a new copy, is `ambiguous` and is listed. It's never `gone`.
- A list of more than ten places is cut to exactly ten, in the same order. It's still `ambiguous`, and doesn't say how many were left out. Cutting comes last, so the other rules here are about full lists, and following draws on the plain way's full list.
- A cut list isn't always the first ten. The cut drops places from the end, but spares an untouched copy of the commented code if one side gives it at least 14 points, and more than any other such copy. Following asks that both of the own file alone and of the whole revision. A side that fits several copies equally doesn't tell where the line is, so any of those may be dropped.
- In the plain way, a file with the same path and tokens keeps its comments, even if it has a twin. Once the file has any other edit, the path counts for nothing, and equal copies are ambiguous.
- In the plain way, if the twin is deleted and the commented code is edited, the comment may be `gone`, since what's left could be the twin.
- A tie on weak evidence is `gone`, just as one such place would be.
- A saved anchor has no checksum. Keeping its bytes safe is the caller's job.
- A comment on blank lines, or a selection with no token, goes to the next code in its file, or else the last. A file with only whitespace can't have an anchor.
- Whitespace is ASCII's, Unicode's spaces and the byte order mark. Only a line feed ends a line. Content may be in any encoding that extends ASCII, so UTF-16 has to be converted first. Spaces outside ASCII are only known in UTF-8, so convert a file that's indented with them.
- Paths are compared byte for byte.
- A commented line that's replaced by something unrelated is `changed`, as long as its neighbors are still on both sides, and each tells it from similar code nearby. If they close the gap, it's `gone`, or `ambiguous` if similar code is left. Either is `ambiguous` if an equal line is next to the spot, as with a rewritten `}` beside another `}`. For a closed gap, the spot is the line on each side of it.
- Only a comment that has a whole line to itself is looked for beside its old spot, so rule 9 is for those. A short, repeated selection within a longer line may still land on the neighbor after a swap.
- When a line swaps away from an equal line, as the second `}` of two does, its comment may be `placed` on the equal line if that wins the vote.
- When one of two equal lines in a row is deleted, as with `}` and `}`, the comments on both are `ambiguous`, with the line that's left.
- A comment on boilerplate, such as a copyright notice, needs all its support from the code around it. With too little, it's `ambiguous` or `gone`.
- Files that repeat a path are refused for that, even if they're also too large.
- A commented line that gains tokens, or is joined to another, is `changed`, unless an equal line is next to it. In a file where only whitespace changed, it's `placed`.
- Unless following settles it in its own file, code that's copied more than 64 times is ambiguous, and only the first 64 occurrences of each fingerprint are considered, in order of path. If it was already that common when the anchor was made, the copies have to be intact and have most of its fingerprints.
- A line that's repeated nearby, such as `}`, needs a fingerprint of its own or evidence from both sides to be `placed` or `changed`. With enough from just one side, it's `ambiguous`. So is the last `}` of a deleted function, if the function above it ends with one too. The same goes for several lines, and for a selection.
- A tie is reported if each place would have had enough support had no fingerprint become more common since the anchor was made. So intact code whose fingerprints were copied elsewhere can be `ambiguous` with just one place.
- An anchor of 64 or 70 bytes doesn't know what was nearby. After a deletion or a move, similar code that's left can keep its comment, so rules 6, 8 and 10 fall short there.
- An anchor in the first format doesn't know whether its similar code was in its own file. When it's followed, a place there is `placed` or `changed` only if it beats all that code, and is still offered first if it would count without it. So it can be `ambiguous` where a new anchor is `placed`, `changed` or `gone`.
- Such an anchor doesn't always know whether its code was boilerplate either. If it doesn't, a line that has lost its neighbors is offered and not placed.
