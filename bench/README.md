# Speed and accuracy
To measure the package on your own code, run `stet build bench/main.stet -o tmp/bench` in the package's folder, and then `tmp/bench FOLDER .go 1`. The arguments are a folder, the ending of its files' names, and how many lines each comment is on.

On the Go standard library (7,711 files, 90 MB) and four cores, indexing takes about 0.3 s, making 5,000 anchors 0.3 s, locating them 0.1 s, and following them 0.06 to 0.2 s. Indexing code needs up to about eight times its size in memory, and data with a token in every byte needs over twenty times.

This is what became of 5,000 comments on random single lines of that library, which has many vendored, generated and per-platform near copies. A comment on six lines is found more often after these edits. Each cell has the rate for following, and then the plain way's.

| The edit | Right place | Wrong place | Ambiguous | Gone |
|-|-:|-:|-:|-:|
| The file is reindented | 100% / 100% | 0% / 0% | 0% / 0% | 0% / 0% |
| A line is added at the top | 96% / 83% | 0.0% / 0.0% | 4% / 17% | 0.1% / 0.2% |
| Four lines nearby are added or replaced | 87% / 70% | 0.1% / 0.0% | 12% / 27% | 2% / 3% |
| The line above or below is deleted | 87% / 72% | 0.0% / 0.0% | 13% / 27% | 0.6% / 1% |
| 20 lines are added just above it | 71% / 56% | 0.0% / 0.0% | 25% / 38% | 4% / 6% |
| 20 lines are added just below it | 62% / 47% | 0.0% / 0.0% | 30% / 41% | 8% / 12% |
| It swaps with the line above or below | 74% / 61% | 0.0% / 0.0% | 26% / 38% | 0.5% / 0.9% |
| A word in the line is edited | 82% / 65% | 0.0% / 0.0% | 12% / 28% | 6% / 7% |
| A word in it is renamed all through the file | 90% / 72% | 0.1% / 0.0% | 6% / 22% | 4% / 6% |
| The line is rewritten | 79% / 61% | 0.0% / 0.0% | 14% / 30% | 7% / 9% |
| Its function swaps with the one above or below | 78% / 70% | 0.2% / 0.3% | 21% / 28% | 0.7% / 1% |
| Its function is copied just below, with a new name and that line edited | 70% / 61% | 0.0% / 0.0% | 30% / 39% | 0.0% / 0.0% |
| Its block of 17 lines moves to a new file | 76% / 77% | 0.0% / 0.0% | 23% / 22% | 0.8% / 0.8% |
| Just the line is deleted | | 0.0% / 0.0% | 35% / 35% | 65% / 65% |
| 2 lines are deleted: it and the next | | 0.0% / 0.0% | 38% / 37% | 62% / 63% |
| 3 lines are deleted, with it in the middle | | 0.0% / 0.0% | 38% / 37% | 62% / 63% |
| 5 lines are deleted | | 0.0% / 0.0% | 36% / 35% | 64% / 65% |
| 9 lines are deleted | | 0.0% / 0.0% | 31% / 31% | 69% / 69% |
| Its block is deleted | | 0.0% / 0.0% | 27% / 27% | 73% / 73% |
| A word is selected, and a line is added at the top | 95% / 82% | 0.0% / 0.0% | 5% / 18% | 0.2% / 0.2% |
| A word is selected, and then renamed | 94% / 79% | 0.0% / 0.0% | 5% / 20% | 0.8% / 2% |
| A word is selected, and then wrapped in a call | 88% / 72% | 0.0% / 0.0% | 10% / 25% | 2% / 2% |
| A word is selected, and its line is deleted | | 0.0% / 0.0% | 45% / 44% | 55% / 56% |

A rate of 0.0% stands for at most two comments.

Up to 3% of these comments are `ambiguous` though the right place won the vote, mostly in repetitive code, or when a repeated line loses the line next to it. That's the price of having few wrong places.

Cutting a list to ten places loses the right one for 1.6% of followed comments when their block moves, and for under 0.1% after any other edit. In the plain way it's up to 1.9%.

limits.stet has the worst rates that the tests accept. Those for Go's library are within about two points of this table, and half a point or so for wrong places.
