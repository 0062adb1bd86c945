// Runs the package on a large revision, and on files that are built to make it slow.
import anchors { File, Index, Outcome }
import random

const comment_count = 5000

fn random_file(edit rng: random.Rng) -> Text {
  var text = ""
  for _ in 0..500 {
    text.add(
      "    v{rng.below(5000)} = call{rng.below(5000)}(self.field{rng.below(50)}, {rng.below(10)});\n"
    )
  }

  text
}

// Comments on lines that are spread through the files, and looks for those comments in both ways
// after every file has been renamed and has gained a first line.
fn check(
  name: Str,
  contents: [Text],
  is_located: fn(Outcome, Str, Int) -> Bool,
  is_followed: fn(Outcome, Str, Int) -> Bool,
) {
  start = Clock.monotonic()
  old_paths = List.filled_by(contents.size, i => "old/{i}")
  new_paths = List.filled_by(contents.size, i => "new/{i}")
  edited = contents.map(content => "header\n{content}")
  before =
    Index(List.filled_by(contents.size, i => File { path: old_paths[i], content: contents[i] }))
  after = Index(List.filled_by(contents.size, i => File { path: new_paths[i], content: edited[i] }))
  line_counts = contents.map(content => content.count("\n"))
  for i in 0..comment_count {
    file = i % contents.size
    line = i * 7919 % line_counts[file] + 1
    (anchor, path) = (before.anchor(old_paths[file], line, line), new_paths[file])
    if not is_located(after.locate(anchor), path, line + 1) {
      panic("{name}: comment {i} went wrong")
    }

    if not is_followed(after.follow(anchor, old_paths[file], path), path, line + 1) {
      panic("{name}: comment {i} went wrong when it was followed")
    }
  }

  Console.print("{name}: {Clock.monotonic() - start}")
}

fn is_placed_at(outcome: Outcome, path: Str, line: Int) -> Bool {
  outcome is :placed(place)
    and place.path == path
    and place.first_line == line
    and place.last_line == line
}

fn is_not_misplaced(outcome: Outcome, path: Str, line: Int) -> Bool {
  is_placed_at(outcome, path, line) or outcome is :ambiguous(_) | :gone
}

fn main() {
  var rng = random.new(1)
  check(
    "100 MB in 5000 files",
    List.filled_by(5000, _ => random_file(edit rng)),
    is_placed_at,
    is_placed_at,
  )

  // This many copies is the most that still vote.
  check(
    "64 copies of a file",
    List.filled(64, random_file(edit rng)),
    (outcome, _, _) => outcome is :ambiguous(places) and places.size == 10,
    is_placed_at,
  )
  check(
    "one line, a million times",
    ["0, 0, 0, 0,\n".repeat(1_000_000)],
    (outcome, _, _) => outcome is :ambiguous(_),
    (outcome, _, _) => outcome is :ambiguous(_),
  )

  // Every run here is common, and a line has a few copies nearby.
  bits = List.filled_by(100_000, _ => "{rng.below(2)} {rng.below(2)} {rng.below(2)}\n").join("")
  check("random bits", [bits], is_not_misplaced, is_not_misplaced)

  grow_table(edit rng)
}

// A comment on all but one row of a table of zeros fits in 100,001 places once the table doubles.
// New lines at both ends keep the marks from pointing straight at one of them.
fn grow_table(edit rng: random.Rng) {
  start = Clock.monotonic()
  (above, rows, below) = (random_file(edit rng), "0\n".repeat(100_000), random_file(edit rng))
  anchor = Index([File { path: "a", content: above + rows + below }]).anchor("a", 501, 100_499)
  after = Index([File { path: "a", content: "{above}1\n{rows}{rows}1\n1\n{below}" }])
  for outcome in [after.locate(anchor), after.follow(anchor, "a", "a")] {
    if outcome is not :ambiguous(_) { panic("the comment on a table went wrong") }
  }

  Console.print("a table that doubles: {Clock.monotonic() - start}")
}
