# Notes

## Rules that must always hold
1. Reindenting my code never detaches a comment from it.
2. When two places fit my comment equally well, I'm told that it's ambiguous, and neither is picked for me.
3. My comment is never put somewhere on weak evidence, such as boilerplate.
4. Every range that I get lies within its file.
5. The order in which I list the files makes no difference.
6. A comment follows its code when the code is moved or edited, and I'm told if the code changed.
7. An anchor takes a few dozen bytes, and works the same after I've saved it and read it back.
8. If my line is untouched, and the code on one side of it is untouched and enough to tell where it is, my comment is placed on it or I'm offered it.
9. When my line swaps with its neighbor, my comment isn't put on the neighbor.
10. A deleted line's comment is never placed on a line that was already there.

## Other rules
- A file with the same path and tokens keeps its comments, even if it has a twin. Once the file has any other edit, the path counts for nothing, and equal copies are ambiguous.
- If the twin is deleted and the commented code is edited, the comment may be `gone`, since what's left could be the twin.
- A tie on weak evidence is `gone`, just as one such place would be.
- A saved anchor has no checksum. Keeping its bytes safe is the caller's job.
- A comment on blank lines, or a selection with no token, goes to the next code in its file, or else the last. A file with only whitespace can't have an anchor.
- Whitespace is ASCII's, Unicode's spaces and the byte order mark. Only a line feed ends a line. Content may be in any encoding that extends ASCII, so UTF-16 has to be converted first. Spaces outside ASCII are only known in UTF-8, so convert a file that's indented with them.
- Paths are compared byte for byte.
- A commented line that's replaced by something unrelated is `changed`, as long as its neighbors are still on both sides. If they close the gap, it's `gone`, or `ambiguous` if similar code is left. Either is `ambiguous` if an equal line is next to the spot, as with a rewritten `}` beside another `}`. For a closed gap, the spot is the line on each side of it.
- Only a comment that has a whole line to itself is looked for beside its old spot, so rule 9 is for those. A short, repeated selection within a longer line can still land on the neighbor after a swap.
- When a line swaps away from an equal line, as the second `}` of two does, its comment may be `placed` on the equal line if that wins the vote.
- When one of two equal lines in a row is deleted, as with `}` and `}`, the comments on both are `ambiguous`, with the line that's left.
- A comment on boilerplate, such as a copyright notice, needs all its support from the code around it. With too little, it's `ambiguous` or `gone`.
- Files that repeat a path are refused for that, even if they're also too large.
- A commented line that gains tokens, or is joined to another, is `changed`, unless an equal line is next to it. In a file where only whitespace changed, it's `placed`.
- Code that's copied more than 64 times is ambiguous, and only the first 64 occurrences of each fingerprint are listed, in order of path. If it was already that common when the anchor was made, the copies have to be intact and have most of its fingerprints.
- A line that's repeated nearby, such as `}`, needs a fingerprint of its own or evidence from both sides to be `placed` or `changed`. With enough from just one side, it's `ambiguous`. So is the last `}` of a deleted function, if the function above it ends with one too. The same goes for several lines, and for a selection.
- A tie is reported if each place would have had enough support had no fingerprint become more common since the anchor was made. So intact code whose fingerprints were copied elsewhere can be `ambiguous` with just one place.
