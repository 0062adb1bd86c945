# Notes

## Rules that must always hold
These hold both for following and for the plain way, and for anchors in every format, unless they say otherwise.

1. Reindenting my code never detaches a comment from it. In following, renaming its file doesn't either.
2. When two places fit my comment equally well, I'm told that it's ambiguous, and neither is picked for me. In following, being in the comment's own file tells two equal copies apart, and two within it are still ambiguous.
3. My comment is never put somewhere on weak evidence, such as boilerplate.
4. Every range that I get lies within its file.
5. The order in which I list the files makes no difference.
6. A comment follows its code when the code is moved or edited, and I'm told if the code changed.
7. An anchor takes at most 72 bytes, and works the same after I've saved it and read it back. One that an earlier release saved still reads, and saves to the same bytes.
8. If my line is untouched, and the code on one side of it is untouched and enough to tell where it is, my comment is placed on it or I'm offered it. An edited copy never takes it.
9. When a line that my comment has to itself swaps with its neighbor, the comment isn't put on the neighbor. A short, repeated selection within a longer line may be.
10. When the evidence can't tell my lines or my selection from other code that was already there, that code is never picked for me. So when I delete a run of lines, their comments are never placed on equal code nearby, which is within 2,048 tokens. For nearby code, each end of mine has to tell them apart, and for the rest, the total has to. Judging by one edit at a time is enough, since any place could be other code after enough edits.
11. If the text that I selected is still at its spot, my comment is never put on just the new text beside it. Where the new text repeats mine, either may count as mine.
12. In following, if my comment is placed in its own file, then adding, editing or deleting other files never changes that.
13. In following, if its own file has a place for my comment, I get that place or I'm offered it first. The comment never silently goes to another file.
14. I'm never offered more than ten places. Shortening a list never picks a place for me, and never offers me one that the full list didn't have.

An anchor of 64 or 70 bytes doesn't know what was nearby. Rules 10 and 11 aren't promised for it, and it falls short of rules 6 and 8 where a deletion, a move or an edited copy leaves similar code.

## Other rules

### Following
If the own file's tokens have changed, it's judged alone. Copies in other files count for nothing there, and nor does what was boilerplate in the whole revision when the anchor was made.

| The own file gives | The outcome is |
|-|-|
| `placed` | That. |
| `changed` | That, unless the plain way gives `placed` in another file. Then it's `ambiguous` with those two. |
| `ambiguous` | That, with the plain way's other places added in their order. |
| `gone`, or is missing | The plain way's. If that's `placed` or `changed` in the own file, it's `ambiguous` with that one place. |

- A place in the own file comes before those in other files, even if only the plain way lists it.
- An anchor of 64 bytes doesn't know whether its similar code was in its own file. A place there is `placed` or `changed` only if it beats all that code, and is still offered first if it would count without it. So it can be `ambiguous` where a new anchor is `placed`, `changed` or `gone`.
- Such an anchor doesn't always know whether its code was boilerplate either. If it doesn't, a line that has lost its neighbors is offered and not placed.

### Long lists
- A list of more than ten places is cut to exactly ten, and doesn't say how many were left out. Cutting comes last, so the other rules here are about full lists, and following draws on the plain way's full list.
- The cut drops places from the end, but spares an untouched copy of the commented code if one side gives it at least 14 points, and more than any other such copy. Following asks that both of the own file alone and of the whole revision.

### Copies and ties
- In the plain way, a file with the same path and tokens keeps its comments, even if it has a twin. Once it has any other edit, its path counts for nothing. If the twin is deleted and the commented code is edited, the comment may be `gone`, since what's left could be the twin.
- A tie is reported if each place would have had enough support had no fingerprint become more common since the anchor was made. So intact code whose fingerprints were copied elsewhere can be `ambiguous` with just one place. A tie on weaker evidence is `gone`.
- A place that wins the vote but may be other code, or may be a new copy, is `ambiguous` and is listed. It's never `gone`.
- A comment on boilerplate, such as a copyright notice, needs all its support from the code around it. With too little, it's `ambiguous` or `gone`.
- Unless following settles it in its own file, code that's copied more than 64 times is ambiguous, and only the first 64 occurrences of each fingerprint are considered, in order of path. If it was already that common when the anchor was made, the copies have to be intact and have most of its fingerprints.

### Edited and repeated lines
- A commented line that gains tokens, or is joined to another, is `changed`, unless an equal line is next to it. In a file where only whitespace changed, it's `placed`.
- One that's replaced by something unrelated is `changed`, as long as its neighbors are still on both sides, and each tells it from similar code nearby. If they close the gap, it's `gone`, or `ambiguous` if similar code is left.
- A replaced or deleted line is `ambiguous` if an equal line is next to its spot. For a closed gap, the spot is the line on each side of it. So when one of two `}` in a row is deleted, the comments on both are `ambiguous`, with the one that's left.
- When a line swaps away from an equal line, as the second `}` of two does, its comment may be `placed` on the equal line if that wins the vote.
- Code that's repeated nearby, such as `}`, needs a fingerprint of its own or evidence from both sides to be `placed` or `changed`. With enough from just one side, it's `ambiguous`. So is the last `}` of a deleted function, if the function above it ends with one too.

### Files and ranges
- A comment on blank lines, or a selection with no token, goes to the next code in its file, or else the last. A file with only whitespace can't have an anchor.
- Whitespace is ASCII's, Unicode's spaces and the byte order mark. Only a line feed ends a line. Content may be in any encoding that extends ASCII, so UTF-16 has to be converted first. Spaces outside ASCII are only known by their bytes in UTF-8, so convert a file that's indented with them.
- Paths are compared byte for byte. Files that repeat a path are refused for that, even if they're also too large.
