// A comment isn't put on similar code. These tests draw files of functions that are much alike, and
// edit them so that the right place is known.
import random
import /anchors { Anchor, Outcome, Place }
import /support/ways { both_ways, in_first_format, in_second_format }
import ./helpers { index_of, on_line }

// Spaces separate the tokens, and each `_` is a name that only one function has.
const statements: List<Text> = [
  "db . commit ( )",
  "db . _ . remove ( _ )",
  "row , err := db . find ( ctx , _ )",
  "if err != nil \{\nreturn nil , err\n}",
  "if row . _ > limit \{\nlog ( row , limit )\n}",
  "total += row . cents",
  "count ++",
]

// Each has most of one list of statements.
fn siblings(edit rng: random.Rng) -> List<List<Text>> {
  body = rng.sample(statements, rng.between(2, statements.size))
  List.filled_by(rng.between(3, 5), _ => {
    kept = body.filter(_ => rng.chance(0.8)).map(statement => "{statement}\n").join("")
    code = "func _ ( db , ctx ) \{\n{kept}}".replace("_", "n{rng.below(1 << 40)}")
    code.lines().map(line => copy line)
  })
}

data Selection { start: Int, end: Int }

fn bytes_of(lines: [Text], line: Int) -> Selection {
  start = lines[..line].sum(above => above.size + 1)
  Selection { start, end: start + lines[line].size }
}

// Returns up to three tokens of a line.
fn select(lines: [Text], line: Int, edit rng: random.Rng) -> Selection {
  tokens = lines[line].words().map(word => copy word)
  first = rng.below(tokens.size)
  start = bytes_of(lines, line).start + bytes_of(tokens, first).start
  Selection { start, end: start + tokens[first..].first_items(rng.between(1, 3)).join(" ").size }
}

// Lines count from 0 in this file.
fn on_whole_line(lines: [Text], line: Int) -> Anchor {
  on_line([("a", lines.join("\n"))], line + 1)
}

fn on_selection(lines: [Text], selection: Selection) -> Anchor {
  index_of([("a", lines.join("\n"))]).anchor_bytes("a", selection.start, selection.end)
}

// Returns what each way gives, when `a` has been edited and `b` is new.
fn outcomes(anchor: Anchor, a: Str, b: Str = "") -> List<Outcome> {
  index = index_of([("a", a), ("b", b)])
  both_ways.map(way => way.find(index, anchor, "a", "a"))
}

fn Selection.overlaps(self, path: Str, place: Place) -> Bool {
  place.path == path and place.start < @end and @start < place.end
}

fn picks_another(outcome: Outcome, path: Str, right: Selection) -> Bool {
  outcome is :placed(place) | :changed(place) and not right.overlaps(path, place)
}

fn check_deleting(seed: u32) {
  var rng = random.new(seed)
  lines = siblings(edit rng).join([])
  line = rng.below(lines.size)
  left = lines[..max(line - rng.below(5), 0)] + lines[min(line + 1 + rng.below(5), lines.size)..]
  for anchor in [on_whole_line(lines, line), on_selection(lines, select(lines, line, edit rng))] {
    for outcome in outcomes(anchor, left.join("\n")) { expect outcome is :ambiguous(_) | :gone }
  }
}

test "nothing is picked for a line or a selection that's deleted, whatever goes too" (seed: u32) {
  check_deleting(seed)
}

test "nor is it when the two sides of the cut spell one of the marks" { check_deleting(12946) }

test "a selection that's replaced doesn't go to other text" (seed: u32) {
  var rng = random.new(seed)
  lines = siblings(edit rng).join([])
  (text, selection) = (lines.join("\n"), select(lines, rng.below(lines.size), edit rng))
  edited = "{text[..selection.start]}other{text[selection.end..]}"
  for outcome in outcomes(on_selection(lines, selection), edited) {
    expect not picks_another(outcome, "a", Selection {
      ..selection,
      end: selection.start + "other".size,
    })
  }
}

test "a comment doesn't stay behind when its function moves to another file" (seed: u32) {
  var rng = random.new(seed)
  var functions = siblings(edit rng)
  own = rng.below(functions.size)
  line = rng.below(functions[own].size)
  anchor = on_whole_line(functions.join([]), functions[..own].join([]).size + line)
  moved = functions.remove(own)
  for outcome in outcomes(anchor, functions.join([]).join("\n"), moved.join("\n")) {
    expect not picks_another(outcome, "b", bytes_of(moved, line))
  }
}

// Two tiny functions can differ only in names that no mark has. Swapping them then looks just like
// renaming them, as README.md warns.
test "a comment hardly ever goes to another function when its own moves within the file" {
  var rng = random.new(1), misplaced = 0
  for _ in 0..3000 {
    var functions = siblings(edit rng)
    (from, to) = (rng.below(functions.size), rng.below(functions.size))
    line = rng.below(functions[from].size)
    anchor = on_whole_line(functions.join([]), functions[..from].join([]).size + line)
    moved = functions.remove(from)
    functions.insert(to, moved)
    lines = functions.join([])
    right = bytes_of(lines, functions[..to].join([]).size + line)
    if outcomes(anchor, lines.join("\n")).any(outcome => picks_another(outcome, "a", right)) {
      misplaced += 1
    }
  }

  expect misplaced <= 3
}

test "an untouched line keeps its comment when an edited copy of its function is added" (
  seed: u32,
) {
  var rng = random.new(seed)
  functions = siblings(edit rng)
  own = rng.below(functions.size)
  (above, below) = (functions[..own].join([]), functions[own + 1..].join([]))
  for line in 0..functions[own].size {
    var copied = copy functions[own]
    copied[line].insert(select(copied[line..], 0, edit rng).end, "x")
    copied[0] = copied[0].replace("func n", "func m")
    (top, bottom) = if rng.chance(0.5) { (above + copied, below) } else { (above, copied + below) }
    lines = top + functions[own] + bottom
    for outcome in outcomes(
      on_whole_line(functions.join([]), above.size + line),
      lines.join("\n"),
    ) {
      expect not picks_another(outcome, "a", bytes_of(lines, top.size + line))
    }
  }
}

fn check_wrapping(seed: u32) {
  (left, right) =
    each(("wrap ( ", " )"), ("( ", " )"), ("x . f ( ctx , ", " , 1 ) . y"), ("! ", ""))
  var rng = random.new(seed)
  lines = siblings(edit rng).join([])
  (text, selection) = (lines.join("\n"), select(lines, rng.below(lines.size), edit rng))
  Selection { start, end } = selection

  // Once `)` has become `( ) )`, nobody can say which one is new.
  if left.starts_with(text[start..end]) or right.ends_with(text[start..end]) { return }
  edited = "{text[..start]}{left}{text[start..end]}{right}{text[end..]}"
  (anchor, now) =
    (on_selection(lines, selection), Selection { start: start + left.size, end: end + left.size })
  for outcome in outcomes(anchor, edited) { expect not picks_another(outcome, "a", now) }

  // An older anchor may still go to text that was already there, but not to the new text.
  wrapped = Selection { start, end: now.end + right.size }
  for outcome in outcomes(in_first_format(anchor), edited)
      + outcomes(in_second_format(anchor), edited) {
    expect picks_another(outcome, "a", now) == picks_another(outcome, "a", wrapped)
  }
}

test "a selection that's wrapped in new text doesn't go to other text" (seed: u32) {
  check_wrapping(seed)
}

test "nor does it when the new text spells one of the marks" { check_wrapping(each(37614, 90458)) }
