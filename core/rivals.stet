// Finds a winner's rivals: copies of the commented tokens that lost the vote, but may be the
// commented code all the same. A winner that has one isn't picked.
import ./anchor { Anchor, End, Nearby, Side }
import ./copies { copies_in_neighborhood, equal_lines_beside, stands_alone }
import ./corpus { Corpus }
import ./ends {
  count_marks, fits, has_all_marks, identifies, is_identified, keeps_distance, rules_out_old_code,
}
import ./evidence { has_copy, is_beside, is_whole_copy, side_points }
import ./marks { has_mark, is_inside, side_support, side_weight }
import ./offers { has_backing, is_listed, offer }
import ./search { is_within }
import ./source { Source }
import ./tokens { Span, Tokens }
import ./verdict { Candidate, min_support }
import ./votes { Position, is_proposed, max_drift, proposed_starts, voters_for }

pub fn rivals_of(corpus: Corpus, anchor: Anchor, winner: Candidate) -> List<Candidate> {
  proved require is_within(corpus, winner)

  claim never panics
  claim every one in result {
    is_within(corpus, one) and is_rival(corpus, anchor, winner, one.file, one.span)
  }

  claim every file: Int {
    every span: Span {
      if is_rival(corpus, anchor, winner, file, span) { is_listed(result, file, span) }
    }
  }

  rivals_beside(corpus, anchor, winner)
    + rivals_by_side(corpus, anchor, winner, :top)
    + rivals_by_side(corpus, anchor, winner, :bottom)
    + rivals_nearby(corpus, anchor, winner)
}

// A line that swaps with its neighbor looks as if it had been rewritten. The votes for the old spot
// are just as good for the line beside it.
fn rivals_beside(corpus: Corpus, anchor: Anchor, winner: Candidate) -> List<Candidate> {
  proved require is_within(corpus, winner)

  claim never panics
  claim every one in result {
    is_within(corpus, one) and has_swapped(corpus, anchor, winner, one.file, one.span)
  }

  claim every span: Span {
    if has_swapped(corpus, anchor, winner, winner.file, span) {
      is_listed(result, winner.file, span)
    }
  }

  if winner.is_intact() { return [] }
  equal_lines_beside(corpus.sources[winner.file], anchor, winner.span)
    .map(line => offer(winner.file, line, winner.support))
}

// Returns the copies that the code on one side fits better than it does the winner. The winner led
// them all in the vote, so they get no support.
fn rivals_by_side(corpus: Corpus, anchor: Anchor, winner: Candidate, end: End) -> List<Candidate> {
  proved require is_within(corpus, winner)

  claim never panics
  claim every one in result {
    is_within(corpus, one) and fits_better(corpus, anchor, winner, end.side(), one.file, one.span)
  }

  claim every file: Int {
    every span: Span {
      if fits_better(corpus, anchor, winner, end.side(), file, span) {
        is_listed(result, file, span)
      }
    }
  }

  (side, start) = (end.side(), end.start_for(winner.span, anchor.size))
  to_beat = side_support(corpus.sources[winner.file].tokens, anchor, start, side)
  least = max(max(min_support, Int(anchor.lookalike) + 1), to_beat + Int(winner.is_intact()))

  // Most winners have the whole side, and then there's no need to look.
  if side_weight(anchor, side) < least { return [] }
  proposed_starts(corpus, voters_for(corpus, anchor))
    .filter(other => has_backing(corpus.sources[other.file], anchor, other.start, side, least))
    .map(other => offer(other.file, anchor.span_at(other.start), 0))
}

// Returns the copies near the winner that could just as well be the commented code.
fn rivals_nearby(corpus: Corpus, anchor: Anchor, winner: Candidate) -> List<Candidate> {
  proved require is_within(corpus, winner)

  claim never panics
  claim every one in result {
    is_within(corpus, one) and is_rival_nearby(corpus, anchor, winner, one.file, one.span)
  }

  claim every file: Int {
    every span: Span {
      if is_rival_nearby(corpus, anchor, winner, file, span) { is_listed(result, file, span) }
    }
  }

  possible_originals(corpus.sources[winner.file], anchor, winner)
    .map(span => offer(winner.file, span, 0))
}

// Returns the copies near the winner that could just as well be the commented code, nearest first.
fn possible_originals(source: Source, anchor: Anchor, winner: Candidate) -> List<Span> {
  proved require source.has(winner.span)

  claim never panics
  claim every span in result { source.has(span) }
  claim every span: Span {
    result.has(span) == is_possible_original(source, anchor, winner, span)
  }

  starts = copies_in_neighborhood(source.tokens, anchor, winner.span.start)
  var found = List<Span>()
  for i, start in starts {
    invariant every one in found {
      source.has(one) and is_possible_original(source, anchor, winner, one)
    }

    invariant every j in 0..i {
      every one: Span {
        if one.start == starts[j] and is_possible_original(source, anchor, winner, one) {
          found.has(one)
        }
      }
    }

    span = anchor.span_at(start)
    if (span.start < winner.span.start or span.end > winner.span.end)
        and may_be_original(source.tokens, anchor, winner, start)
        and stands_alone(source, anchor, start) {
      found.push(span)
    }
  }

  found.sorted_by(span => (span.start - winner.span.start).abs())
}

// Whether a copy of the commented tokens could be the commented code, as well as the winner could.
fn may_be_original(tokens: Tokens, anchor: Anchor, winner: Candidate, start: Position) -> Bool {
  proved require 0 <= winner.span.start < winner.span.end <= tokens.count()
  proved require has_copy(tokens, anchor, start)

  claim never panics

  if End.all.any(end => is_unmoved(tokens, anchor, end, start)) { return true }
  span = winner.span

  // An older anchor doesn't know which copies were there before, so it can't tell that an end
  // identifies one. It can still see that a changed winner may be the new text around a selection.
  nearby = anchor.nearby() else return not winner.is_intact() and End.all.any(end => {
    is_just_beyond(anchor, span, end, start) and not has_all_neighbors(tokens, anchor, span, end)
  })

  if winner.is_intact() {
    return End.all.any(end => fits_as_well(tokens, anchor, nearby, span, end, start))
  }

  is_identified(tokens, anchor, nearby, start)
    or End.all.any(end => may_be_wrapped(tokens, anchor, nearby, span, end, start))
}

// Whether an end identifies a start, and the winner doesn't have all the same marks and more. Those
// inside the code aren't enough, since any copy has them.
fn fits_as_well(
  tokens: Tokens,
  anchor: Anchor,
  nearby: Nearby,
  winner: Span,
  end: End,
  start: Position,
) -> Bool {
  proved require 0 <= winner.start < winner.end <= tokens.count()

  if not identifies(tokens, anchor, nearby, end, start) { return false }
  edge = end.start_for(winner, anchor.size)
  own = anchor.marks.filter(mark => fits(tokens, anchor, mark, end, start))
  own.any(mark => not is_inside(anchor, mark))
    and (own.size >= count_marks(tokens, anchor, end, edge)
      or own.any(mark => not has_mark(tokens, anchor, mark, edge)))
}

// Whether selected text is just beyond an edge of the winner, and may not have been before. When
// text is added on both sides of a selection, the marks on one side take the new text for it.
fn may_be_wrapped(
  tokens: Tokens,
  anchor: Anchor,
  nearby: Nearby,
  winner: Span,
  end: End,
  start: Position,
) -> Bool {
  proved require 0 <= winner.start < winner.end <= tokens.count(), has_copy(tokens, anchor, start)

  is_just_beyond(anchor, winner, end, start)
    and (not identifies(tokens, anchor, nearby, end, end.start_for(winner, anchor.size))
      or rules_out_old_code(tokens, anchor, nearby, anchor.span_at(start), end))
}

// Whether the comment is on a selection, and a start is close to the winner but beyond one end.
fn is_just_beyond(anchor: Anchor, winner: Span, end: End, start: Position) -> Bool {
  distance = end.beyond(end.start_for(winner, anchor.size), start)
  not anchor.is_on_lines and 0 < distance <= max_drift + Int(anchor.size)
}

// Whether an end has marks with none of the commented code in them, and all of those fit the
// winner.
fn has_all_neighbors(tokens: Tokens, anchor: Anchor, winner: Span, end: End) -> Bool {
  proved require 0 <= winner.start < winner.end <= tokens.count()

  edge = end.start_for(winner, anchor.size)
  neighbors = anchor.marks.filter(mark => mark.is_of(end, anchor.size, margin: anchor.size))
  neighbors.size > 0 and neighbors.all(mark => has_mark(tokens, anchor, mark, edge))
}

// Whether nothing seems to have changed between a start and one edge of the file. That tells where
// the code is even if similar code had all the same marks.
fn is_unmoved(tokens: Tokens, anchor: Anchor, end: End, start: Position) -> Bool {
  keeps_distance(tokens, anchor, end, start, tokens.count())
    and has_all_marks(tokens, anchor, end, start)
}

pub spec fn is_rival(
  corpus: Corpus,
  anchor: Anchor,
  winner: Candidate,
  file: Int,
  span: Span,
) -> Bool {
  has_swapped(corpus, anchor, winner, file, span)
    or fits_better(corpus, anchor, winner, :before, file, span)
    or fits_better(corpus, anchor, winner, :after, file, span)
    or is_rival_nearby(corpus, anchor, winner, file, span)
}

spec fn has_swapped(
  corpus: Corpus,
  anchor: Anchor,
  winner: Candidate,
  file: Int,
  span: Span,
) -> Bool {
  not winner.is_intact()
    and file == winner.file
    and corpus.sources.get(file) is some(source)
    and is_beside(source, anchor, winner.span, span)
}

// A tie goes to the winner, unless its code has changed.
spec fn fits_better(
  corpus: Corpus,
  anchor: Anchor,
  winner: Candidate,
  side: Side,
  file: Int,
  span: Span,
) -> Bool {
  source = corpus.sources.get(file) else return false
  winning = corpus.sources.get(winner.file) else return false
  edge = if side is :before { winner.span.start } else { winner.span.end - anchor.size }
  own = side_points(source.tokens, anchor, span.start, side)
  to_beat = side_points(winning.tokens, anchor, edge, side)
  is_proposed(corpus, anchor, file, span.start)
    and is_whole_copy(source, anchor, span)
    and own >= 14
    and own > anchor.lookalike
    and (own > to_beat or (own == to_beat and not winner.is_intact()))
}

spec fn is_rival_nearby(
  corpus: Corpus,
  anchor: Anchor,
  winner: Candidate,
  file: Int,
  span: Span,
) -> Bool {
  file == winner.file
    and corpus.sources.get(file) is some(source)
    and is_possible_original(source, anchor, winner, span)
}

spec fn is_possible_original(
  source: Source,
  anchor: Anchor,
  winner: Candidate,
  span: Span,
) -> Bool {
  opaque
  source.has(winner.span)
    and is_whole_copy(source, anchor, span)
    and (span.start - winner.span.start).abs() <= 2048
    and (span.start < winner.span.start or span.end > winner.span.end)
    and may_be_original(source.tokens, anchor, winner, span.start)
}
