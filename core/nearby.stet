// Judges a winner by the code near it.
part proofs/copies

import ./anchor { Anchor, End, Nearby, no_copy }
import ./copies { find_distinctive_copy, is_whole_copy_at }
import ./ends { count_marks, fits, identifies, rules_out_old_code }
import ./evidence { has_copy, has_run, is_whole_copy }
import ./marks { is_inside, is_part_of }
import ./source { Source }
import ./survey { was_surveyed_in }
import ./tokens { Span, Tokens }
import ./verdict { Candidate }
import ./votes { Position, max_drift }
import ./winnow { Key, key_at }

// Whether a place could be other code that was there all along. An older anchor can't tell.
pub fn may_be_other_code(source: Source, anchor: Anchor, place: Candidate) -> Bool {
  proved require source.has(place.span)

  claim never panics

  nearby = anchor.nearby() else return false
  tokens = source.tokens
  had_no_copy = nearby.top.clearance == no_copy and nearby.bottom.clearance == no_copy
  not ((place.is_intact and had_no_copy)
    or find_distinctive_copy(tokens, anchor, place.span) is not none
    or has_unrepeated_part(tokens, anchor, nearby, place.span)
    or (rules_out_old_code(tokens, anchor, nearby, place.span, :top)
      and rules_out_old_code(tokens, anchor, nearby, place.span, :bottom)))
}

// Whether a span has a mark from inside the commented code that no other code nearby had.
fn has_unrepeated_part(tokens: Tokens, anchor: Anchor, nearby: Nearby, span: Span) -> Bool {
  for i, mark in anchor.marks {
    if not nearby.is_repeated[i] and is_part_of(tokens, anchor, mark, span) { return true }
  }

  false
}

// Returns the commented code at a start that either end identifies, or else what's between that
// start and the other end.
pub fn identified_span(source: Source, anchor: Anchor, start: Position) -> Span? {
  claim never panics
  claim if result is some(span) { source.has(span) }

  (tokens, nearby) = (source.tokens, try anchor.nearby())
  if is_whole_copy_at(source, anchor, start) and is_identified(tokens, anchor, start) {
    return anchor.span_at(start)
  }

  if start < 0 or not identifies(tokens, anchor, nearby, :top, start) { return none }
  for end in start + 1..=min(start + anchor.size + max_drift, tokens.count()) {
    if identifies(tokens, anchor, nearby, :bottom, end - anchor.size) {
      return if anchor.is_on_lines {
        source.widen(Span { start, end })
      } else {
        Span { start, end }
      }
    }
  }

  none
}

pub fn is_identified(tokens: Tokens, anchor: Anchor, start: Position) -> Bool {
  nearby = anchor.nearby() else return false
  End.all.any(end => identifies(tokens, anchor, nearby, end, start))
}
