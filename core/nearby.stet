// Tells the commented code from similar code that's near it.
//
// When code is deleted or moved, similar code on one side of it gains its neighbors on the other,
// and can then outscore the anchor's `lookalike`. But that code still has its own neighbors at its
// far end. So here each end of a place is judged by itself.
part proofs/copies

import ./anchor { Alone, Anchor, Clearance, End, Likeness, Mark, Nearby, max_marks, no_copy }
import ./copies { find_copies, find_distinctive_copy, is_whole_copy_at, stands_alone }
import ./evidence { has_copy, has_run, is_whole_copy }
import ./marks { has_mark, is_inside, is_part_of }
import ./source { Source }
import ./tokens { RunHasher, Span, Tokens }
import ./verdict { Candidate }
import ./votes { Position, edge_distance, max_drift }
import ./winnow { Key, key_at, run_size }

// Code is near if it's within this many tokens, or a few hundred lines.
const neighborhood = 2048

// How many tokens may be added between some code and the marks that vouch for it.
const max_added = 256

// Returns where the commented tokens start near a token, in order.
pub fn copies_in_neighborhood(tokens: Tokens, anchor: Anchor, start: Position) -> List<Int> {
  claim never panics
  claim every other: Int {
    result.has(other) == (has_copy(tokens, anchor, other) and (other - start).abs() <= 2048)
  }

  find_copies(tokens, anchor, start - neighborhood, start + neighborhood)
}

// Notes what the code near a new anchor's has in common with it.
pub fn survey(source: Source, anchor: Anchor) -> Nearby {
  claim never panics
  claim identifies_no_other(source, anchor, result)
  claim is_clear(source, anchor, :top, result.top.clearance)
  claim is_clear(source, anchor, :bottom, result.bottom.clearance)

  others = starts_with_marks(source.tokens, anchor)
  var is_repeated = [false; max_marks]
  for i, mark in anchor.marks {
    is_repeated[i] = others.any(other => has_mark(source.tokens, anchor, mark, other))
  }

  Nearby {
    is_repeated,
    top: likeness(source, anchor, others, :top),
    bottom: likeness(source, anchor, others, :bottom),
  }
}

// Returns the other starts near the anchor's that have any of its marks.
fn starts_with_marks(tokens: Tokens, anchor: Anchor) -> List<Position> {
  claim never panics
  claim every other in anchor.start - 2048..=anchor.start + 2048 {
    every mark in anchor.marks {
      if other != anchor.start and has_mark(tokens, anchor, mark, other) { result.has(other) }
    }
  }

  // A mark's distance fits in a byte.
  (start, reach) = (Int(anchor.start), neighborhood + 128)
  var found = List<Position>()
  for at in max(start - reach, 0)..min(start + anchor.size + reach, tokens.count() - run_size + 1) {
    invariant every other in start - 2048..=start + 2048 {
      every mark in anchor.marks {
        if other != start
            and other + mark.offset(anchor.size) < at
            and has_mark(tokens, anchor, mark, other) {
          found.has(other)
        }
      }
    }

    // This test is only for speed.
    key = key_at(tokens, at)
    if not anchor.marks.any(mark => mark.key == key) { continue }
    spec earlier = found
    for i, mark in anchor.marks {
      invariant every one in earlier { found.has(one) }
      invariant every j in 0..i {
        from = at - anchor.marks[j].offset(anchor.size)
        if anchor.marks[j].key == key and 0 < (from - start).abs() <= 2048 { found.has(from) }
      }

      other = at - mark.offset(anchor.size)
      if mark.key == key and 0 < (other - start).abs() <= neighborhood { found.push(other) }
    }
  }

  found
}

fn likeness(source: Source, anchor: Anchor, others: [Position], end: End) -> Likeness {
  claim never panics
  claim every other in others {
    count_marks(source.tokens, anchor, end, other) <= result.most_marks
  }

  claim is_clear(source, anchor, end, result.clearance)

  starts = copies_in_neighborhood(source.tokens, anchor, anchor.start)
  var clearance: Clearance = no_copy
  for i, start in starts {
    invariant every j in 0..i {
      gap = end.beyond(anchor.start, starts[j])
      if gap > 0 and is_whole_copy(source, anchor, anchor.span_at(starts[j])) {
        clearance <= clearance_of(gap)
      }
    }

    distance = end.beyond(anchor.start, start)
    if distance > 0 and stands_alone(source, anchor, start) {
      clearance = min(clearance, clearance_of(distance))
    }
  }

  Likeness {
    most_marks: others.map(other => count_marks(source.tokens, anchor, end, other)).max() else 0,
    clearance,
  }
}

table clearance_of(distance: Int) -> Clearance {
  1       => 0
  2..=3   => 1
  4..=7   => 2
  8..=15  => 3
  16..=31 => 4
  32..=63 => 5
  else    => 6
}

// Whether a mark is one of an end's, with a margin as in `Mark.is_of`, and fits a start.
fn fits(
  tokens: Tokens,
  anchor: Anchor,
  mark: Mark,
  end: End,
  start: Position,
  margin: u32 = 0,
) -> Bool {
  mark.is_of(end, anchor.size, margin) and has_mark(tokens, anchor, mark, start)
}

fn count_marks(tokens: Tokens, anchor: Anchor, end: End, start: Position, margin: u32 = 0) -> Int {
  anchor.marks.count(mark => fits(tokens, anchor, mark, end, start, margin))
}

// Whether the marks of one end fit a start in a way that they fitted no other code nearby: it has
// one that none had, or more than any had.
fn identifies(
  tokens: Tokens,
  anchor: Anchor,
  nearby: Nearby,
  end: End,
  start: Position,
  margin: u32 = 0,
) -> Bool {
  for i, mark in anchor.marks {
    if not nearby.is_repeated[i] and fits(tokens, anchor, mark, end, start, margin) { return true }
  }

  count_marks(tokens, anchor, end, start, margin) > nearby.at(end).most_marks
}

// Whether a place could be other code that was there all along. An older anchor can't tell.
pub fn may_be_other_code(source: Source, anchor: Anchor, place: Candidate) -> Bool {
  proved require source.has(place.span)

  claim never panics

  nearby = anchor.nearby() else return false
  tokens = source.tokens
  had_no_copy = nearby.top.clearance == no_copy and nearby.bottom.clearance == no_copy
  not ((place.is_intact and had_no_copy)
    or find_distinctive_copy(tokens, anchor, place.span) is not none
    or has_unrepeated_part(tokens, anchor, nearby, place.span)
    or (is_vouched_for(tokens, anchor, nearby, place.span, :top)
      and is_vouched_for(tokens, anchor, nearby, place.span, :bottom)))
}

// Whether a span has a mark from inside the commented code that no other code nearby had.
fn has_unrepeated_part(tokens: Tokens, anchor: Anchor, nearby: Nearby, span: Span) -> Bool {
  for i, mark in anchor.marks {
    if not nearby.is_repeated[i] and is_part_of(tokens, anchor, mark, span) { return true }
  }

  false
}

// Whether a span isn't code that was beyond one end of the commented code. Such code would be
// closer to that end's marks than the commented code was, or past them.
fn is_vouched_for(tokens: Tokens, anchor: Anchor, nearby: Nearby, span: Span, end: End) -> Bool {
  proved require 0 <= span.start < span.end <= tokens.count()

  claim never panics

  (edge, clearance) = (end.start_for(span, anchor.size), nearby.at(end).clearance)
  is_intact =
    span.size() == anchor.size and RunHasher(anchor.size).is_at(tokens, anchor.digest, edge)
  if is_intact and clearance == no_copy and has_all_marks(tokens, anchor, end, edge) { return true }

  // Intact code may be closer, though not by as much as a copy was. Changed code may be closer by
  // as much as it has grown, since its edges are only an estimate.
  max_closer = if is_intact { (1 << clearance) - 1 } else { max(span.size() - anchor.size, 0) }
  for added in -max_closer..=max_added {
    start = if end is :top { edge - added } else { edge + added }

    // A mark mustn't be past a copy's other end, where the two sides of a cut could have spelled
    // it.
    margin = if is_intact { u32(max(-added, 0)) } else { 0 }
    if identifies(tokens, anchor, nearby, end, start, margin)
        or keeps_distance(tokens, anchor, end, start, edge_distance) {
      return true
    }
  }

  false
}

fn has_all_marks(tokens: Tokens, anchor: Anchor, end: End, start: Position) -> Bool {
  count_marks(tokens, anchor, end, start)
    == anchor.marks.count(mark => mark.is_of(end, anchor.size))
}

// Whether a start is as far from the file's edge as the code was, and that's at most `limit`
// tokens.
fn keeps_distance(tokens: Tokens, anchor: Anchor, end: End, start: Position, limit: Int) -> Bool {
  match end {
    :top => start == anchor.start <= limit
    :bottom => tokens.count() - start - anchor.size == anchor.tail <= min(limit, 254)
  }
}

// Returns the commented code at a start that either end identifies, or else what's between that
// start and the other end.
pub fn identified_span(source: Source, anchor: Anchor, start: Position) -> Span? {
  claim never panics
  claim if result is some(span) { source.has(span) }

  (tokens, nearby) = (source.tokens, try anchor.nearby())
  if is_whole_copy_at(source, anchor, start) and is_identified(tokens, anchor, start) {
    return anchor.span_at(start)
  }

  if start < 0 or not identifies(tokens, anchor, nearby, :top, start) { return none }
  for end in start + 1..=min(start + anchor.size + max_drift, tokens.count()) {
    if identifies(tokens, anchor, nearby, :bottom, end - anchor.size) {
      return if anchor.is_on_lines {
        source.widen(Span { start, end })
      } else {
        Span { start, end }
      }
    }
  }

  none
}

fn is_identified(tokens: Tokens, anchor: Anchor, start: Position) -> Bool {
  nearby = anchor.nearby() else return false
  End.all.any(end => identifies(tokens, anchor, nearby, end, start))
}

// Returns the copies near the winner that could just as well be the commented code, nearest first.
pub fn possible_originals(source: Source, anchor: Anchor, winner: Candidate) -> List<Span> {
  proved require source.has(winner.span)

  claim never panics
  claim every span in result { source.has(span) }
  claim every span: Span {
    result.has(span) == is_possible_original(source, anchor, winner, span)
  }

  starts = copies_in_neighborhood(source.tokens, anchor, winner.span.start)
  var found = List<Span>()
  for i, start in starts {
    invariant every one in found {
      source.has(one) and is_possible_original(source, anchor, winner, one)
    }

    invariant every j in 0..i {
      every one: Span {
        if one.start == starts[j] and is_possible_original(source, anchor, winner, one) {
          found.has(one)
        }
      }
    }

    span = anchor.span_at(start)
    if (span.start < winner.span.start or span.end > winner.span.end)
        and may_be_original(source.tokens, anchor, winner, start)
        and stands_alone(source, anchor, start) {
      found.push(span)
    }
  }

  found.sorted_by(span => (span.start - winner.span.start).abs())
}

pub spec fn is_possible_original(
  source: Source,
  anchor: Anchor,
  winner: Candidate,
  span: Span,
) -> Bool {
  opaque
  source.has(winner.span)
    and is_whole_copy(source, anchor, span)
    and (span.start - winner.span.start).abs() <= 2048
    and (span.start < winner.span.start or span.end > winner.span.end)
    and may_be_original(source.tokens, anchor, winner, span.start)
}

// Whether a copy of the commented tokens could be the commented code, as well as the winner could.
fn may_be_original(tokens: Tokens, anchor: Anchor, winner: Candidate, start: Position) -> Bool {
  proved require 0 <= winner.span.start < winner.span.end <= tokens.count()
  proved require has_copy(tokens, anchor, start)

  claim never panics

  if End.all.any(end => is_unmoved(tokens, anchor, end, start)) { return true }
  if winner.is_intact {
    return End.all.any(end => fits_as_well(tokens, anchor, winner.span, end, start))
  }

  is_identified(tokens, anchor, start)
    or End.all.any(end => may_be_wrapped(tokens, anchor, winner.span, end, start))
}

// Whether an end identifies a start, and the winner doesn't have all the same marks and more. Those
// inside the code aren't enough, since any copy has them.
fn fits_as_well(tokens: Tokens, anchor: Anchor, winner: Span, end: End, start: Position) -> Bool {
  proved require 0 <= winner.start < winner.end <= tokens.count()

  nearby = anchor.nearby() else return false
  if not identifies(tokens, anchor, nearby, end, start) { return false }
  edge = end.start_for(winner, anchor.size)
  own = anchor.marks.filter(mark => fits(tokens, anchor, mark, end, start))
  own.any(mark => not is_inside(anchor, mark))
    and (own.size >= count_marks(tokens, anchor, end, edge)
      or own.any(mark => not has_mark(tokens, anchor, mark, edge)))
}

// Whether selected text is just beyond an edge of the winner, and may not have been before. When
// text is added on both sides of a selection, the marks on one side take the new text for it.
fn may_be_wrapped(tokens: Tokens, anchor: Anchor, winner: Span, end: End, start: Position) -> Bool {
  proved require 0 <= winner.start < winner.end <= tokens.count(), has_copy(tokens, anchor, start)

  edge = end.start_for(winner, anchor.size)
  if anchor.is_on_lines or not (0 < end.beyond(edge, start) <= max_drift + Int(anchor.size)) {
    return false
  }

  nearby = anchor.nearby() else return not has_all_neighbors(tokens, anchor, end, edge)
  not identifies(tokens, anchor, nearby, end, edge)
    or is_vouched_for(tokens, anchor, nearby, anchor.span_at(start), end)
}

// Whether an end has marks with none of the commented code in them, and all of those fit a start.
fn has_all_neighbors(tokens: Tokens, anchor: Anchor, end: End, start: Position) -> Bool {
  neighbors = anchor.marks.filter(mark => mark.is_of(end, anchor.size, margin: anchor.size))
  neighbors.size > 0 and neighbors.all(mark => has_mark(tokens, anchor, mark, start))
}

// Whether nothing seems to have changed between a start and one edge of the file. That tells where
// the code is even if similar code had all the same marks.
fn is_unmoved(tokens: Tokens, anchor: Anchor, end: End, start: Position) -> Bool {
  keeps_distance(tokens, anchor, end, start, tokens.count())
    and has_all_marks(tokens, anchor, end, start)
}
