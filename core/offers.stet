// Offers lines that still have the commented tokens, but that the vote passes over. A line such as
// `}` can't win without votes from both sides of it, and is only looked for between them.
// A winner that may be other code is only offered too.
import ./anchor { Anchor, Side }
import ./copies { equal_lines_beside, find_whole_copies, is_whole_copy_at }
import ./corpus { Corpus }
import ./evidence { is_electorate, is_whole_copy, side_points }
import ./marks { side_support }
import ./nearby { identified_span, may_be_other_code }
import ./rivals { is_rival, rivals_of }
import ./search { estimate_span, find_candidates, is_same_place, is_within, total_worth }
import ./source { Source }
import ./tokens { Span }
import ./verdict { Candidate, Support, Verdict, decide, min_support }
import ./votes {
  Position, Proposal, Voter, collect_votes, is_proposed, proposed_starts, voters_for,
}

// Adds the offers to a verdict. If there are any, it has no winner.
pub fn with_offers(corpus: Corpus, anchor: Anchor, verdict: Verdict) -> Verdict {
  proved require every found in verdict.places() { is_within(corpus, found) }

  claim never panics
  claim every found in result.places() { is_within(corpus, found) }

  // An offer never wins, and nothing that the vote found is lost.
  claim result == verdict or result is :undecided(_)
  claim every found in verdict.places() { is_listed(result.places(), found.file, found.span) }

  // If nothing wins, a copy that has 14 points from either side is listed.
  claim every file: Int {
    every span: Span {
      if verdict is not :winner(_) and is_backed(corpus, anchor, file, span) {
        is_listed(result.places(), file, span)
      }
    }
  }

  // A place that may be other code is never picked.
  claim if result is :winner(found) {
    not may_be_other_code(corpus.sources[found.file], anchor, found)
  }

  // Otherwise a winner stands unless it has a rival, and then all its rivals are listed.
  claim if verdict is :winner(found) {
    result == verdict
      or may_be_other_code(corpus.sources[found.file], anchor, found)
      or any file: Int {
        any span: Span { is_rival(corpus, anchor, found, file, span) }
      }
  }

  claim every file: Int {
    every span: Span {
      if verdict is :winner(found) and is_rival(corpus, anchor, found, file, span) {
        result is :undecided(listed) and is_listed(listed, file, span)
      }
    }
  }

  if corpus.sources.is_empty() { return verdict }
  offers = if verdict is :winner(found) {
    doubts(corpus, anchor, found) + rivals_of(corpus, anchor, found)
  } else {
    passed_over(corpus, anchor)
  }

  if offers.is_empty() { verdict } else { :undecided(best_first(verdict.places() + offers)) }
}

// Returns the copies that the code on one side points to, and those at or beside the old spot.
fn passed_over(corpus: Corpus, anchor: Anchor) -> List<Candidate> {
  proved require corpus.sources.size > 0

  claim never panics
  claim every one in result { is_within(corpus, one) }
  claim every file: Int {
    every span: Span {
      if is_backed(corpus, anchor, file, span) { is_listed(result, file, span) }
    }
  }

  voters = voters_for(corpus, anchor)
  proposed = proposed_starts(corpus, voters)
  var offers = List<Candidate>()
  for at, proposal in proposed {
    invariant every j in 0..at {
      every span: Span {
        if span.start == proposed[j].start and is_backed(corpus, anchor, proposed[j].file, span) {
          is_listed(offers, proposed[j].file, span)
        }
      }
    }

    offers.append(offers_for(corpus, anchor, voters, proposal))
  }

  offers
}

fn offers_for(
  corpus: Corpus,
  anchor: Anchor,
  voters: [Voter],
  proposal: Proposal,
) -> List<Candidate> {
  proved require 0 <= proposal.file < corpus.sources.size, is_electorate(corpus, anchor, voters)

  claim never panics
  claim every one in result { is_within(corpus, one) }
  claim every span: Span {
    if span.start == proposal.start and is_backed(corpus, anchor, proposal.file, span) {
      is_listed(result, proposal.file, span)
    }
  }

  (source, start) = (corpus.sources[proposal.file], proposal.start)
  votes = collect_votes(corpus, anchor, voters, proposal)
  spans: List<Span> = if has_backing(source, anchor, start, :before, min_support)
      or has_backing(source, anchor, start, :after, min_support) {
    [anchor.span_at(start)]
  } else if total_worth(votes, :undiluted) >= min_support {
    offers_at_old_spot(source, anchor, estimate_span(votes, anchor.size))
  } else {
    []
  }

  spans.map(span => offer(proposal.file, span, total_worth(votes, :diluted)))
}

// If the winner may be other code, returns it and the places that the commented code may be
// instead.
fn doubts(corpus: Corpus, anchor: Anchor, winner: Candidate) -> List<Candidate> {
  proved require is_within(corpus, winner)

  claim never panics
  claim every one in result { is_within(corpus, one) }
  claim (result.size > 0) == may_be_other_code(corpus.sources[winner.file], anchor, winner)

  if not may_be_other_code(corpus.sources[winner.file], anchor, winner) { return [] }

  // It's treated as the look-alike, so the list has all that it would have had with no winner.
  listed = [winner]
    + decide(find_candidates(corpus, anchor), winner.support).places()
    + passed_over(corpus, anchor)
  listed + identified_places(corpus, anchor)
    .filter(one => not listed.any(other => is_same_place(one, other)))
}

// Returns each copy that an end identifies, and whatever is between the two ends. Code that moves
// or is edited may have too few votes to be listed for them.
fn identified_places(corpus: Corpus, anchor: Anchor) -> List<Candidate> {
  proved require corpus.sources.size > 0

  claim never panics
  claim every one in result { is_within(corpus, one) }

  var found = List<Candidate>()
  for Proposal { file, start } in proposed_starts(corpus, voters_for(corpus, anchor)) {
    if identified_span(corpus.sources[file], anchor, start) is some(span) {
      found.push(offer(file, span, 0))
    }
  }

  found
}

// Whether the commented code is at a start, with at least so much support from one side.
pub fn has_backing(
  source: Source,
  anchor: Anchor,
  start: Position,
  side: Side,
  least: Int,
) -> Bool {
  claim never panics
  claim result
    == (is_whole_copy(source, anchor, Span { start, end: start + anchor.size })
      and side_points(source.tokens, anchor, start, side) >= least)

  is_whole_copy_at(source, anchor, start)
    and side_support(source.tokens, anchor, start, side) >= least
}

// Returns the copies within an estimate of the old spot, or else those beside it.
fn offers_at_old_spot(source: Source, anchor: Anchor, rough: Span) -> List<Span> {
  claim never panics
  claim every span in result { source.has(span) }

  starts = find_whole_copies(source, anchor, rough.start, rough.end - anchor.size)
  if not starts.is_empty() { return starts.map(start => anchor.span_at(start)) }

  // If the marks have closed the gap, they went with the neighbor, which may be on either side.
  spot = Span {
    start: max(min(rough.start, rough.end - 1), 0),
    end: min(max(rough.end, rough.start + 1), source.tokens.count()),
  }

  if spot.size() > 0 { equal_lines_beside(source, anchor, spot) } else { [] }
}

pub fn offer(file: Int, span: Span, support: Support) -> Candidate {
  Candidate {
    file,
    span,
    support,
    undiluted_support: 0,
    is_intact: true,
    is_familiar: false,
    is_pinned: false,
  }
}

// Keeps the first candidate for each place.
pub fn best_first(all: [Candidate]) -> List<Candidate> {
  claim never panics
  claim every one in result { all.has(one) }
  claim every one in all { is_listed(result, one.file, one.span) }

  var seen = Set<(Int, Span)>(), kept = List<Candidate>()
  for candidate in all {
    invariant every place in seen { is_listed(kept, place.0, place.1) }

    if seen.add((candidate.file, candidate.span)) { kept.push(candidate) }
  }

  kept.sorted_by(candidate => (-candidate.support, not candidate.is_intact))
}

pub spec fn is_listed(listed: [Candidate], file: Int, span: Span) -> Bool {
  any one in listed { one.file == file and one.span == span }
}

spec fn is_backed(corpus: Corpus, anchor: Anchor, file: Int, span: Span) -> Bool {
  corpus.sources.get(file) is some(source)
    and is_proposed(corpus, anchor, file, span.start)
    and is_whole_copy(source, anchor, span)
    and (side_points(source.tokens, anchor, span.start, :before) >= 14
      or side_points(source.tokens, anchor, span.start, :after) >= 14)
}
