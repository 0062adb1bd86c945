# Notes

## Open questions
- **Which rule wins when an untouched file has a twin?** SPEC.md says that indentation alone never detaches a comment, and that two equally supported locations make it ambiguous. Reindenting one of two identical files meets both. We count "same path, same tokens" as evidence that no other location has, so the comment stays. Once its file has any other edit, the path counts for nothing, and equal copies are ambiguous.

## Rules that must always hold
1. Reindenting my code never detaches a comment from it.
2. When two places fit my comment equally well, I'm told that it's ambiguous, and neither is picked for me.
3. My comment is never put somewhere on weak evidence, such as boilerplate.
4. Every range that I get lies within its file.
5. The order in which I list the files makes no difference.
6. A comment follows its code when the code is moved or edited, and I'm told if the code changed.
7. An anchor takes a few dozen bytes, and works the same after I've saved it and read it back.
