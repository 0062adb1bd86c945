// Tells the commented code from similar code that's near it.
//
// When code is deleted or moved, similar code on one side of it gains its neighbors on the other,
// and can then outscore the anchor's `lookalike`. But that code still has its own neighbors at its
// far end. So here each end of a place is judged by itself.
import ./anchor { Anchor, Clearance, End, Likeness, Mark, Nearby, max_marks, no_copy, side_of }
import ./evidence { has_copy }
import ./search { stands_alone }
import ./source { Source }
import ./tokens { RunHasher, Tokens }
import ./votes { Position }
import ./winnow { key_at, run_size }

// Code is near if it's within this many tokens, or a few hundred lines.
const neighborhood = 2048

// Returns where the commented tokens start near a token, in order.
pub fn copies_around(tokens: Tokens, anchor: Anchor, start: Position) -> List<Int> {
  claim never panics
  claim every other: Int {
    result.has(other) == (has_copy(tokens, anchor, other) and (other - start).abs() <= 2048)
  }

  RunHasher(anchor.size).find_all(tokens, anchor.digest, start - neighborhood, start + neighborhood)
}

// Notes what the code near a new anchor's has in common with it.
pub fn survey(source: Source, anchor: Anchor) -> Nearby {
  claim never panics

  // Nothing else that's near it could be taken for it, by either end.
  claim every other in anchor.start - 2048..=anchor.start + 2048 {
    other == anchor.start
      or not (identifies(source.tokens, anchor, result, :top, other)
        or identifies(source.tokens, anchor, result, :bottom, other))
  }

  others = starts_with_marks(source.tokens, anchor)
  var is_repeated = [false; max_marks]
  for i, mark in anchor.marks {
    is_repeated[i] = others.any(other => has_mark(source.tokens, anchor, mark, other))
  }

  Nearby {
    is_repeated,
    top: likeness(source, anchor, others, :top),
    bottom: likeness(source, anchor, others, :bottom),
  }
}

// Returns the other starts near the anchor's that have any of its marks.
fn starts_with_marks(tokens: Tokens, anchor: Anchor) -> List<Position> {
  claim never panics
  claim every other in anchor.start - 2048..=anchor.start + 2048 {
    every mark in anchor.marks {
      if other != anchor.start and has_mark(tokens, anchor, mark, other) { result.has(other) }
    }
  }

  // A mark's distance fits in a byte.
  (start, reach) = (Int(anchor.start), neighborhood + 128)
  var found = List<Position>()
  for at in max(start - reach, 0)..min(start + anchor.size + reach, tokens.count() - run_size + 1) {
    key = key_at(tokens, at)
    if not anchor.marks.any(mark => mark.key == key) { continue }
    for mark in anchor.marks {
      other = at - mark.offset(anchor.size)
      if mark.key == key and 0 < (other - start).abs() <= neighborhood { found.push(other) }
    }
  }

  found
}

fn likeness(source: Source, anchor: Anchor, others: [Position], end: End) -> Likeness {
  claim never panics
  claim every other in others {
    count_marks(source.tokens, anchor, end, other) <= result.most_marks
  }

  nearest = copies_around(source.tokens, anchor, anchor.start)
    .filter(other => end.beyond(anchor.start, other) > 0 and stands_alone(source, anchor, other))
    .map(other => end.beyond(anchor.start, other))
    .min()
  Likeness {
    most_marks: others.map(other => count_marks(source.tokens, anchor, end, other)).max() else 0,
    clearance: if nearest is some(distance) { clearance_of(distance) } else { no_copy },
  }
}

table clearance_of(distance: Int) -> Clearance {
  1       => 0
  2..=3   => 1
  4..=7   => 2
  8..=15  => 3
  16..=31 => 4
  32..=63 => 5
  else    => 6
}

// Whether a mark is just where it would be if the code had this start.
fn has_mark(tokens: Tokens, anchor: Anchor, mark: Mark, start: Position) -> Bool {
  at = start + mark.offset(anchor.size)
  0 <= at <= tokens.count() - run_size and key_at(tokens, at) == mark.key
}

fn count_marks(tokens: Tokens, anchor: Anchor, end: End, start: Position) -> Int {
  anchor.marks.count(mark => mark.is_of(end, anchor.size) and has_mark(tokens, anchor, mark, start))
}

// Whether the marks of one end fit a start in a way that they fitted no other code nearby: it has
// one that none had, or more than any had.
fn identifies(tokens: Tokens, anchor: Anchor, nearby: Nearby, end: End, start: Position) -> Bool {
  for i, mark in anchor.marks {
    if not nearby.is_repeated[i]
        and mark.is_of(end, anchor.size)
        and has_mark(tokens, anchor, mark, start) {
      return true
    }
  }

  count_marks(tokens, anchor, end, start) > nearby.at(end).most_marks
}
