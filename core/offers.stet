// Offers places where the commented code may be, but that the vote passes over. A line such as
// `}` can't win without votes from both sides of it, and is only looked for between them.
import ./anchor { Anchor, Nearby, Side }
import ./copies { equal_lines_beside, find_whole_copies, is_whole_copy_at }
import ./corpus { Corpus }
import ./ends { identifies, is_identified }
import ./evidence { is_electorate, is_whole_copy, side_points }
import ./marks { side_support }
import ./search { estimate_span, is_within, total_worth }
import ./source { Source }
import ./tokens { Span }
import ./verdict { Candidate, Support, Verdict, min_support }
import ./votes {
  Position, Proposal, Voter, collect_votes, is_proposed, max_drift, proposed_starts, voters_for,
}

// Adds offers to a verdict. If there are any, it has no winner.
pub fn with_offers(take verdict: Verdict, take offers: List<Candidate>) -> Verdict {
  claim never panics
  claim if (old offers).size == 0 { result == old verdict } else { result is :undecided(_) }
  claim every one in result.places() { (old verdict).places().has(one) or (old offers).has(one) }
  claim every one in (old verdict).places() { is_listed(result.places(), one.file, one.span) }
  claim every one in old offers { is_listed(result.places(), one.file, one.span) }

  if offers.is_empty() { return verdict }
  var all = verdict.places()
  all.append(offers)
  :undecided(best_first(all))
}

// Returns the copies that the code on one side points to, and those at or beside the old spot.
pub fn passed_over(corpus: Corpus, anchor: Anchor) -> List<Candidate> {
  claim never panics
  claim every one in result { is_within(corpus, one) }
  claim every file: Int {
    every span: Span {
      if is_backed(corpus, anchor, file, span) { is_listed(result, file, span) }
    }
  }

  if corpus.sources.is_empty() { return [] }
  voters = voters_for(corpus, anchor)
  proposed = proposed_starts(corpus, voters)
  var offers = List<Candidate>()
  for at, proposal in proposed {
    invariant every j in 0..at {
      every span: Span {
        if span.start == proposed[j].start and is_backed(corpus, anchor, proposed[j].file, span) {
          is_listed(offers, proposed[j].file, span)
        }
      }
    }

    offers.append(offers_for(corpus, anchor, voters, proposal))
  }

  offers
}

fn offers_for(
  corpus: Corpus,
  anchor: Anchor,
  voters: [Voter],
  proposal: Proposal,
) -> List<Candidate> {
  proved require 0 <= proposal.file < corpus.sources.size, is_electorate(corpus, anchor, voters)

  claim never panics
  claim every one in result { is_within(corpus, one) }
  claim every span: Span {
    if span.start == proposal.start and is_backed(corpus, anchor, proposal.file, span) {
      is_listed(result, proposal.file, span)
    }
  }

  (source, start) = (corpus.sources[proposal.file], proposal.start)
  votes = collect_votes(corpus, anchor, voters, proposal)
  spans: List<Span> = if has_backing(source, anchor, start, :before, min_support)
      or has_backing(source, anchor, start, :after, min_support) {
    [anchor.span_at(start)]
  } else if total_worth(votes, :undiluted) >= min_support {
    offers_at_old_spot(source, anchor, estimate_span(votes, anchor.size))
  } else {
    []
  }

  spans.map(span => offer(proposal.file, span, total_worth(votes, :diluted)))
}

// Returns each copy that an end identifies, and whatever is between the two ends. Code that moves
// or is edited may have too few votes to be listed for them.
pub fn identified_places(corpus: Corpus, anchor: Anchor, nearby: Nearby) -> List<Candidate> {
  proved require corpus.sources.size > 0

  claim never panics
  claim every one in result { is_within(corpus, one) }

  var found = List<Candidate>()
  for Proposal { file, start } in proposed_starts(corpus, voters_for(corpus, anchor)) {
    if identified_span(corpus.sources[file], anchor, nearby, start) is some(span) {
      found.push(offer(file, span, 0))
    }
  }

  found
}

// Returns the commented code at a start that either end identifies, or else what's between that
// start and the other end.
fn identified_span(source: Source, anchor: Anchor, nearby: Nearby, start: Position) -> Span? {
  claim never panics
  claim if result is some(span) { source.has(span) }

  tokens = source.tokens
  if is_whole_copy_at(source, anchor, start) and is_identified(tokens, anchor, nearby, start) {
    return anchor.span_at(start)
  }

  if start < 0 or not identifies(tokens, anchor, nearby, :top, start) { return none }
  for end in start + 1..=min(start + anchor.size + max_drift, tokens.count()) {
    if identifies(tokens, anchor, nearby, :bottom, end - anchor.size) {
      return if anchor.is_on_lines {
        source.widen(Span { start, end })
      } else {
        Span { start, end }
      }
    }
  }

  none
}

// Whether the commented code is at a start, with at least so much support from one side.
pub fn has_backing(
  source: Source,
  anchor: Anchor,
  start: Position,
  side: Side,
  least: Int,
) -> Bool {
  claim never panics
  claim result
    == (is_whole_copy(source, anchor, Span { start, end: start + anchor.size })
      and side_points(source.tokens, anchor, start, side) >= least)

  is_whole_copy_at(source, anchor, start)
    and side_support(source.tokens, anchor, start, side) >= least
}

// Returns the copies within an estimate of the old spot, or else those beside it.
fn offers_at_old_spot(source: Source, anchor: Anchor, rough: Span) -> List<Span> {
  claim never panics
  claim every span in result { source.has(span) }

  starts = find_whole_copies(source, anchor, rough.start, rough.end - anchor.size)
  if not starts.is_empty() { return starts.map(start => anchor.span_at(start)) }

  // If the marks have closed the gap, they went with the neighbor, which may be on either side.
  spot = Span {
    start: max(min(rough.start, rough.end - 1), 0),
    end: min(max(rough.end, rough.start + 1), source.tokens.count()),
  }

  if spot.size() > 0 { equal_lines_beside(source, anchor, spot) } else { [] }
}

pub fn offer(file: Int, span: Span, support: Support) -> Candidate {
  Candidate {
    file,
    span,
    kind: :offered,
    support,
    undiluted_support: 0,
    is_familiar: false,
    is_pinned: false,
  }
}

// Keeps the first candidate for each place.
pub fn best_first(all: [Candidate]) -> List<Candidate> {
  claim never panics
  claim every one in result { all.has(one) }
  claim every one in all { is_listed(result, one.file, one.span) }

  var seen = Set<(Int, Span)>(), kept = List<Candidate>()
  for candidate in all {
    invariant every place in seen { is_listed(kept, place.0, place.1) }

    if seen.add((candidate.file, candidate.span)) { kept.push(candidate) }
  }

  kept.sort_by(candidate => candidate.rank())
  kept
}

pub spec fn is_listed(listed: [Candidate], file: Int, span: Span) -> Bool {
  any one in listed { one.file == file and one.span == span }
}

pub spec fn is_backed(corpus: Corpus, anchor: Anchor, file: Int, span: Span) -> Bool {
  corpus.sources.get(file) is some(source)
    and is_proposed(corpus, anchor, file, span.start)
    and is_whole_copy(source, anchor, span)
    and (side_points(source.tokens, anchor, span.start, :before) >= 14
      or side_points(source.tokens, anchor, span.start, :after) >= 14)
}
