# Notes

## Open questions
- **Which rule wins when an untouched file has a twin?** SPEC.md says that indentation alone never detaches a comment, and that two equally supported locations make it ambiguous. Reindenting one of two identical files meets both. We count "same path, same tokens" as evidence that no other location has, so the comment stays. Once its file has any other edit, the path counts for nothing, and equal copies are ambiguous.

## Rules that must always hold
1. Reindenting my code never detaches a comment from it.
2. When two places fit my comment equally well, I'm told that it's ambiguous, and neither is picked for me.
3. My comment is never put somewhere on weak evidence, such as boilerplate.
4. Every range that I get lies within its file.
5. The order in which I list the files makes no difference.
6. A comment follows its code when the code is moved or edited, and I'm told if the code changed.
7. An anchor takes a few dozen bytes, and works the same after I've saved it and read it back.

## Other rules
- A comment on blank lines, or a selection with no token, goes to the next code in its file, or else the last. A file with only whitespace can't have an anchor.
- Whitespace is ASCII's, Unicode's spaces and the byte order mark. Only a line feed ends a line. Content may be in any encoding that extends ASCII, so UTF-16 has to be converted first.
- Paths are compared byte for byte.
- A commented line that's replaced by something unrelated is `changed`, as long as its neighbors are still on both sides. If they close the gap, it's `gone`.
- A commented line that gains tokens, or is joined to another, is `changed`. In a file where only whitespace changed, it's `placed`.
- Code that's copied more than 64 times is ambiguous, and only the first 64 occurrences of each fingerprint are listed, in order of path. If it was already that common when the anchor was made, the copies have to be intact and have most of its fingerprints.
- A line that's repeated nearby, such as `}`, needs a fingerprint of its own or evidence from both sides. So when it ends a function that moves, it may be `ambiguous` or `gone`.
- A tie is reported if each place would have had enough support had no fingerprint become more common since the anchor was made. So intact code whose fingerprints were copied elsewhere can be `ambiguous` with just one place. Two places that each have only weak evidence are `gone`, just as one would be.
