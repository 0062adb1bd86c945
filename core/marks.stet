// Looks for an anchor's marks in a file's tokens, without the fingerprint table.
import ./anchor { Anchor, Mark, Side, side_of }
import ./evidence { side_points }
import ./tokens { Span, Tokens }
import ./votes { Position }
import ./winnow { has_key, run_size }

// Whether a mark is just where it would be if the code had this start.
pub fn has_mark(tokens: Tokens, anchor: Anchor, mark: Mark, start: Position) -> Bool {
  has_key(tokens, mark.key, start + mark.offset(anchor.size))
}

pub fn is_inside(anchor: Anchor, mark: Mark) -> Bool {
  side_of(mark.offset(anchor.size), anchor.size) is :inside
}

// Whether a mark is from inside the commented code, and is anywhere in a span.
pub fn is_part_of(tokens: Tokens, anchor: Anchor, mark: Mark, span: Span) -> Bool {
  if not is_inside(anchor, mark) { return false }
  for at in span.start..=span.end - run_size {
    if has_key(tokens, mark.key, at) { return true }
  }

  false
}

// Adds up the marks on one side that are just where they'd be if the code had this start. It goes
// by their old weights, so that copies of the code don't hide each other.
pub fn side_support(tokens: Tokens, anchor: Anchor, start: Position, side: Side) -> Int {
  claim never panics
  claim result == side_points(tokens, anchor, start, side)
  claim 0 <= result <= side_weight(anchor, side)

  anchor.marks.sum(mark => {
    if has_mark(tokens, anchor, mark, start) { weight_on(side, mark, anchor) } else { 0 }
  })
}

pub fn side_weight(anchor: Anchor, side: Side) -> Int {
  anchor.marks.sum(mark => weight_on(side, mark, anchor))
}

fn weight_on(side: Side, mark: Mark, anchor: Anchor) -> Int {
  if side_of(mark.offset(anchor.size), anchor.size) == side { mark.weight } else { 0 }
}
