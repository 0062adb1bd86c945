// Tells the commented code from similar code that's near it.
//
// When code is deleted or moved, similar code on one side of it gains its neighbors on the other,
// and can then outscore the anchor's `lookalike`. But that code still has its own neighbors at its
// far end. So here each end of a place is judged by itself.
import ./anchor { Anchor, End, Mark, Nearby, no_copy }
import ./copies { is_copy_span }
import ./marks { has_mark }
import ./tokens { Span, Tokens }
import ./votes { Position, edge_distance }

// How many tokens may be added between some code and the marks that identify it.
const max_added = 256

// Whether a mark is one of an end's, with a margin as in `Mark.is_of`, and fits a start.
pub fn fits(
  tokens: Tokens,
  anchor: Anchor,
  mark: Mark,
  end: End,
  start: Position,
  margin: u32 = 0,
) -> Bool {
  mark.is_of(end, anchor.size, margin) and has_mark(tokens, anchor, mark, start)
}

pub fn count_marks(
  tokens: Tokens,
  anchor: Anchor,
  end: End,
  start: Position,
  margin: u32 = 0,
) -> Int {
  anchor.marks.count(mark => fits(tokens, anchor, mark, end, start, margin))
}

pub fn has_all_marks(tokens: Tokens, anchor: Anchor, end: End, start: Position) -> Bool {
  count_marks(tokens, anchor, end, start)
    == anchor.marks.count(mark => mark.is_of(end, anchor.size))
}

// Whether the marks of one end fit a start in a way that they fitted no other code nearby: it has
// one that none had, or more than any had.
pub fn identifies(
  tokens: Tokens,
  anchor: Anchor,
  nearby: Nearby,
  end: End,
  start: Position,
  margin: u32 = 0,
) -> Bool {
  for i, mark in anchor.marks {
    if not nearby.is_repeated[i] and fits(tokens, anchor, mark, end, start, margin) { return true }
  }

  count_marks(tokens, anchor, end, start, margin) > nearby.at(end).most_marks
}

pub fn is_identified(tokens: Tokens, anchor: Anchor, nearby: Nearby, start: Position) -> Bool {
  End.all.any(end => identifies(tokens, anchor, nearby, end, start))
}

// Whether a span isn't code that was beyond one end of the commented code. Such code would be
// closer to that end's marks than the commented code was, or past them.
pub fn rules_out_old_code(
  tokens: Tokens,
  anchor: Anchor,
  nearby: Nearby,
  span: Span,
  end: End,
) -> Bool {
  proved require 0 <= span.start < span.end <= tokens.count()

  claim never panics

  (edge, clearance) = (end.start_for(span, anchor.size), nearby.at(end).clearance)
  is_intact = is_copy_span(tokens, anchor, span)
  if is_intact and clearance == no_copy and has_all_marks(tokens, anchor, end, edge) { return true }

  // Intact code may be closer, though not by as much as a copy was. Changed code may be closer by
  // as much as it has grown, since its edges are only an estimate.
  max_closer = if is_intact { (1 << clearance) - 1 } else { max(span.size() - anchor.size, 0) }
  for added in -max_closer..=max_added {
    start = if end is :top { edge - added } else { edge + added }

    // A mark mustn't be past a copy's other end, where the two sides of a cut could have spelled
    // it.
    margin = if is_intact { u32(max(-added, 0)) } else { 0 }
    if identifies(tokens, anchor, nearby, end, start, margin)
        or keeps_distance(tokens, anchor, end, start, edge_distance) {
      return true
    }
  }

  false
}

// Whether a start is as far from the file's edge as the code was, and that's at most `limit`
// tokens.
pub fn keeps_distance(
  tokens: Tokens,
  anchor: Anchor,
  end: End,
  start: Position,
  limit: Int,
) -> Bool {
  match end {
    :top => start == anchor.start <= limit
    :bottom => tokens.count() - start - anchor.size == anchor.tail <= min(limit, 254)
  }
}
