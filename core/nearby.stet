// Judges a winner by the code near it, and finds its rivals there.
part proofs/copies

import ./anchor { Anchor, End, Nearby, no_copy }
import ./copies { copies_in_neighborhood, find_distinctive_copy, is_whole_copy_at, stands_alone }
import ./ends { count_marks, fits, has_all_marks, identifies, keeps_distance, rules_out_old_code }
import ./evidence { has_copy, has_run, is_whole_copy }
import ./marks { has_mark, is_inside, is_part_of }
import ./source { Source }
import ./survey { was_surveyed_in }
import ./tokens { Span, Tokens }
import ./verdict { Candidate }
import ./votes { Position, max_drift }
import ./winnow { Key, key_at }

// Whether a place could be other code that was there all along. An older anchor can't tell.
pub fn may_be_other_code(source: Source, anchor: Anchor, place: Candidate) -> Bool {
  proved require source.has(place.span)

  claim never panics

  nearby = anchor.nearby() else return false
  tokens = source.tokens
  had_no_copy = nearby.top.clearance == no_copy and nearby.bottom.clearance == no_copy
  not ((place.is_intact and had_no_copy)
    or find_distinctive_copy(tokens, anchor, place.span) is not none
    or has_unrepeated_part(tokens, anchor, nearby, place.span)
    or (rules_out_old_code(tokens, anchor, nearby, place.span, :top)
      and rules_out_old_code(tokens, anchor, nearby, place.span, :bottom)))
}

// Whether a span has a mark from inside the commented code that no other code nearby had.
fn has_unrepeated_part(tokens: Tokens, anchor: Anchor, nearby: Nearby, span: Span) -> Bool {
  for i, mark in anchor.marks {
    if not nearby.is_repeated[i] and is_part_of(tokens, anchor, mark, span) { return true }
  }

  false
}

// Returns the commented code at a start that either end identifies, or else what's between that
// start and the other end.
pub fn identified_span(source: Source, anchor: Anchor, start: Position) -> Span? {
  claim never panics
  claim if result is some(span) { source.has(span) }

  (tokens, nearby) = (source.tokens, try anchor.nearby())
  if is_whole_copy_at(source, anchor, start) and is_identified(tokens, anchor, start) {
    return anchor.span_at(start)
  }

  if start < 0 or not identifies(tokens, anchor, nearby, :top, start) { return none }
  for end in start + 1..=min(start + anchor.size + max_drift, tokens.count()) {
    if identifies(tokens, anchor, nearby, :bottom, end - anchor.size) {
      return if anchor.is_on_lines {
        source.widen(Span { start, end })
      } else {
        Span { start, end }
      }
    }
  }

  none
}

fn is_identified(tokens: Tokens, anchor: Anchor, start: Position) -> Bool {
  nearby = anchor.nearby() else return false
  End.all.any(end => identifies(tokens, anchor, nearby, end, start))
}

// Returns the copies near the winner that could just as well be the commented code, nearest first.
pub fn possible_originals(source: Source, anchor: Anchor, winner: Candidate) -> List<Span> {
  proved require source.has(winner.span)

  claim never panics
  claim every span in result { source.has(span) }
  claim every span: Span {
    result.has(span) == is_possible_original(source, anchor, winner, span)
  }

  starts = copies_in_neighborhood(source.tokens, anchor, winner.span.start)
  var found = List<Span>()
  for i, start in starts {
    invariant every one in found {
      source.has(one) and is_possible_original(source, anchor, winner, one)
    }

    invariant every j in 0..i {
      every one: Span {
        if one.start == starts[j] and is_possible_original(source, anchor, winner, one) {
          found.has(one)
        }
      }
    }

    span = anchor.span_at(start)
    if (span.start < winner.span.start or span.end > winner.span.end)
        and may_be_original(source.tokens, anchor, winner, start)
        and stands_alone(source, anchor, start) {
      found.push(span)
    }
  }

  found.sorted_by(span => (span.start - winner.span.start).abs())
}

pub spec fn is_possible_original(
  source: Source,
  anchor: Anchor,
  winner: Candidate,
  span: Span,
) -> Bool {
  opaque
  source.has(winner.span)
    and is_whole_copy(source, anchor, span)
    and (span.start - winner.span.start).abs() <= 2048
    and (span.start < winner.span.start or span.end > winner.span.end)
    and may_be_original(source.tokens, anchor, winner, span.start)
}

// Whether a copy of the commented tokens could be the commented code, as well as the winner could.
fn may_be_original(tokens: Tokens, anchor: Anchor, winner: Candidate, start: Position) -> Bool {
  proved require 0 <= winner.span.start < winner.span.end <= tokens.count()
  proved require has_copy(tokens, anchor, start)

  claim never panics

  if End.all.any(end => is_unmoved(tokens, anchor, end, start)) { return true }
  if winner.is_intact {
    return End.all.any(end => fits_as_well(tokens, anchor, winner.span, end, start))
  }

  is_identified(tokens, anchor, start)
    or End.all.any(end => may_be_wrapped(tokens, anchor, winner.span, end, start))
}

// Whether an end identifies a start, and the winner doesn't have all the same marks and more. Those
// inside the code aren't enough, since any copy has them.
fn fits_as_well(tokens: Tokens, anchor: Anchor, winner: Span, end: End, start: Position) -> Bool {
  proved require 0 <= winner.start < winner.end <= tokens.count()

  nearby = anchor.nearby() else return false
  if not identifies(tokens, anchor, nearby, end, start) { return false }
  edge = end.start_for(winner, anchor.size)
  own = anchor.marks.filter(mark => fits(tokens, anchor, mark, end, start))
  own.any(mark => not is_inside(anchor, mark))
    and (own.size >= count_marks(tokens, anchor, end, edge)
      or own.any(mark => not has_mark(tokens, anchor, mark, edge)))
}

// Whether selected text is just beyond an edge of the winner, and may not have been before. When
// text is added on both sides of a selection, the marks on one side take the new text for it.
fn may_be_wrapped(tokens: Tokens, anchor: Anchor, winner: Span, end: End, start: Position) -> Bool {
  proved require 0 <= winner.start < winner.end <= tokens.count(), has_copy(tokens, anchor, start)

  edge = end.start_for(winner, anchor.size)
  if anchor.is_on_lines or not (0 < end.beyond(edge, start) <= max_drift + Int(anchor.size)) {
    return false
  }

  nearby = anchor.nearby() else return not has_all_neighbors(tokens, anchor, end, edge)
  not identifies(tokens, anchor, nearby, end, edge)
    or rules_out_old_code(tokens, anchor, nearby, anchor.span_at(start), end)
}

// Whether an end has marks with none of the commented code in them, and all of those fit a start.
fn has_all_neighbors(tokens: Tokens, anchor: Anchor, end: End, start: Position) -> Bool {
  neighbors = anchor.marks.filter(mark => mark.is_of(end, anchor.size, margin: anchor.size))
  neighbors.size > 0 and neighbors.all(mark => has_mark(tokens, anchor, mark, start))
}

// Whether nothing seems to have changed between a start and one edge of the file. That tells where
// the code is even if similar code had all the same marks.
fn is_unmoved(tokens: Tokens, anchor: Anchor, end: End, start: Position) -> Bool {
  keeps_distance(tokens, anchor, end, start, tokens.count())
    and has_all_marks(tokens, anchor, end, start)
}
