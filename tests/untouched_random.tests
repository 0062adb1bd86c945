// A line that nobody touched isn't lost. These tests draw short, repeated lines amid code that's
// unique, and edit the code beside them.
import random
import /anchors { Anchor, Index, Outcome }
import /support/ways { Way }
import ./helpers { index_of }

const stock_lines: List<Text> = ["}", "})", "} else \{", "break", "return err", "return nil, err"]

fn stock_line(edit rng: random.Rng) -> Text { stock_lines[rng.below(stock_lines.size)] }

// Every run of four tokens that includes one of these lines is unique.
fn unique_lines(count: Int, edit rng: random.Rng) -> List<Text> {
  List.filled_by(count, _ => {
    List.filled_by(rng.between(4, 12), _ => "w{rng.below(1 << 40)}").join(" ")
  })
}

// Returns up to `most` lines, which may be stock, blank or unique.
fn any_lines(most: Int, edit rng: random.Rng) -> List<Text> {
  List.filled_by(rng.between(0, most), _ => match rng.below(5) {
    0 | 1 => stock_line(edit rng)
    2 => ""
    else => unique_lines(1, edit rng)[0]
  })
}

// A file, in three parts. The commented code is repeated in the other two, but not beside itself.
data Layout { above: List<Text>, code: List<Text>, below: List<Text> }

fn layout(height: Int, edit rng: random.Rng) -> Layout {
  code = List.filled_by(height, _ => stock_line(edit rng))
  Layout {
    above: any_lines(5, edit rng) + code + unique_lines(10, edit rng),
    code,
    below: unique_lines(10, edit rng) + code + any_lines(5, edit rng),
  }
}

fn Layout.content(self) -> Text { (@above + @code + @below).join("\n") }

fn Layout.anchor(self) -> Anchor {
  index_of([("a", @content())]).anchor("a", @above.size + 1, @above.size + @code.size)
}

fn Layout.copied_to(self, paths: [Text]) -> Index {
  content = @content()
  index_of(paths.map(path => (path[..], content[..])))
}

// Comments on the code of one layout, and looks for it in some files that all have another. The
// last is its own.
fn locate_code(before: Layout, after: Layout, paths: [Text], way: Way = :plain) -> Outcome {
  way.find(after.copied_to(paths), before.anchor(), "a", paths[paths.size - 1])
}

// Whether the comment is placed on a layout's code, or the reviewer is offered that code.
fn Layout.is_reached(self, path: Str, outcome: Outcome) -> Bool {
  places = match outcome {
    :placed(place) => [place]
    :ambiguous(listed) => listed
    :changed(_) | :gone => return false
  }

  places.any(
    place => place.path == path
      and place.first_line == @above.size + 1
      and place.last_line == @above.size + @code.size
  )
}

test "untouched code is placed or offered, whatever is done to one side of it" (seed: u32) {
  var rng = random.new(seed)
  before = layout(rng.between(1, 2), edit rng)
  (added, removed) = (any_lines([3, 40][rng.below(2)], edit rng), [0, 0, 1, 3, 10][rng.below(5)])
  after = if rng.chance(0.5) {
    Layout { ..before, above: before.above[..before.above.size - removed] + added }
  } else {
    Layout { ..before, below: added + before.below[removed..] }
  }

  paths = List.filled_by([1, 1, 2, 5, 64][rng.below(5)], i => "new/{i}")
  full = after.copied_to(paths).locate_in_full(before.anchor())
  for path in paths { expect after.is_reached(path, full) }

  // A side can't tell equal copies apart, so those may be cut from a long list.
  outcome = locate_code(before, after, paths)
  if paths.size > 1 and full is :ambiguous(places) and places.size > 10 {
    expect outcome == :ambiguous(places[..10])
  } else {
    for path in paths { expect after.is_reached(path, outcome) }
  }

  for way in [Way.following, :following_first_format] {
    expect after.is_reached(paths[paths.size - 1], locate_code(before, after, paths, way))
  }
}

test "a line that swaps with its neighbor is placed or offered" (seed: u32) {
  var rng = random.new(seed)
  plain = layout(1, edit rng)

  // The longest neighbor has all the marks of its side, and more tokens than a mark may drift.
  unique = unique_lines([1, 3, 20][rng.below(3)], edit rng).join(" ")
  stock = stock_line(edit rng)
  neighbor: List<Text> = [if stock != plain.code[0] and rng.chance(0.5) { stock } else { unique }]
  blanks: List<Text> = List.filled(rng.below(3), "")
  (low, high) = (
    Layout { ..plain, above: plain.above + neighbor + blanks },
    Layout { ..plain, below: blanks + neighbor + plain.below },
  )

  paths = List.filled_by([1, 1, 2, 5][rng.below(4)], i => "new/{i}")
  (moved_up, moved_down) = (locate_code(low, high, paths), locate_code(high, low, paths))
  for path in paths {
    expect high.is_reached(path, moved_up)
    expect low.is_reached(path, moved_down)
  }

  for way in [Way.following, :following_first_format] {
    expect high.is_reached(paths[paths.size - 1], locate_code(low, high, paths, way))
    expect low.is_reached(paths[paths.size - 1], locate_code(high, low, paths, way))
  }
}
