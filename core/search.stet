// Looks for an anchor's code in a revision.
part running

import ./anchor { Anchor }
import ./copies {
  extent, find_copies, find_whole_copies, is_copy_at, is_copy_span, is_whole_copy_at,
}
import ./corpus { Corpus }
import ./evidence {
  Grounds, earns, has_copy, is_earned, is_electorate, is_fair, is_held, old_points, points,
  reading_of, with_copy,
}
import ./source { Source }
import ./tokens { Span }
import ./verdict { Candidate, max_copy_bonus, min_lead, min_support }
import ./votes {
  Counting, Proposal, Vote, Voter, boilerplate_sample, collect_votes, dilution_sample, max_drift,
  proposals, voters_for,
}
import ./winnow { run_size }

// Returns the places that could affect the verdict, with the best first.
pub fn find_candidates(corpus: Corpus, anchor: Anchor) -> List<Candidate> {
  claim never panics
  claim every other: Candidate {
    if is_in_the_running(corpus, anchor, other) {
      is_negligible(other) or is_represented(result, other)
    }
  }

  claim every candidate in result { is_within(corpus, candidate) }
  claim every candidate in result {
    candidate.support == 0 or is_earned(corpus, anchor, reading_of(candidate))
  }

  if corpus.sources.is_empty() { return [] }
  voters = voters_for(corpus, anchor)
  found = without_deleted(read_all(corpus, anchor, voters, proposals(corpus, voters)))
  best_of_each_place(found + sampled_candidates(corpus, anchor, voters))
}

// Returns every place that would be strong but for any copies, even where the votes say more
// strongly that the code was deleted.
pub fn find_contenders(corpus: Corpus, anchor: Anchor) -> List<Candidate> {
  claim never panics
  claim every candidate in result { is_within(corpus, candidate) }

  if corpus.sources.is_empty() { return [] }
  voters = voters_for(corpus, anchor)
  best_of_each_place(
    read_all(corpus, anchor, voters, proposals(corpus, voters))
      .filter(found => found.span.size() > 0 and found.undiluted_support >= min_support)
  )
}

// A sampled place may have an equal that's outside the sample, so these get no support.
fn sampled_candidates(corpus: Corpus, anchor: Anchor, voters: [Voter]) -> List<Candidate> {
  proved require corpus.sources.size > 0, is_electorate(corpus, anchor, voters)

  claim never panics
  claim every candidate in result { is_within(corpus, candidate) and candidate.support == 0 }

  var sampled = without_deleted(read_all(corpus, anchor, voters, dilution_sample(corpus, voters)))
  for proposal in boilerplate_sample(corpus, voters) {
    source = corpus.sources[proposal.file]
    if not is_copy_at(source.tokens, anchor, proposal.start) { continue }
    votes = collect_votes(corpus, anchor, voters, proposal)
    candidate = copy_candidate(corpus, anchor, proposal, proposal.start, votes)
    if candidate.is_familiar { sampled.push(candidate) }
  }

  sampled.map(candidate => Candidate { ..candidate, support: 0 })
}

// Holds a vote on each proposal.
fn read_all(
  corpus: Corpus,
  anchor: Anchor,
  voters: [Voter],
  proposed: [Proposal],
) -> List<Candidate> {
  proved require is_electorate(corpus, anchor, voters)
  proved require every proposal in proposed { 0 <= proposal.file < corpus.sources.size }

  claim never panics
  claim every candidate in result {
    any proposal in proposed { suggests(corpus, anchor, voters, proposal, candidate) }
  }

  claim every proposal in proposed {
    every candidate: Candidate {
      if suggests(corpus, anchor, voters, proposal, candidate) {
        is_negligible(candidate) or result.has(candidate)
      }
    }
  }

  claim every candidate in result { is_within(corpus, candidate) or is_gap(candidate) }
  claim every candidate in result { is_earned(corpus, anchor, reading_of(candidate)) }

  var found = List<Candidate>()
  for proposal in proposed {
    votes = collect_votes(corpus, anchor, voters, proposal)
    if not is_hopeless(anchor, votes) { found.append(readings(corpus, anchor, proposal, votes)) }
  }

  found
}

// Most proposals come from one stray fingerprint, and could neither win nor come close to a winner.
fn is_hopeless(anchor: Anchor, votes: [Vote]) -> Bool {
  claim never panics
  claim if votes.size == 0 { result }

  copy_support(anchor, votes, :undiluted) + min_lead <= min_support
    and not has_most_marks(anchor, votes)
}

// Returns what the votes for one proposal suggest: copies of the code, or else a changed version.
fn readings(corpus: Corpus, anchor: Anchor, proposal: Proposal, votes: [Vote]) -> List<Candidate> {
  proved require 0 <= proposal.file < corpus.sources.size, 0 < votes.size <= 18
  proved require is_fair(corpus, anchor, proposal, votes)

  claim never panics
  claim if is_hopeless(anchor, votes) {
    every candidate in result { is_negligible(candidate) }
  }

  claim every candidate in result {
    if candidate.is_pinned {
      candidate.undiluted_support >= max(candidate.support, old_points(votes))
    }
  }

  claim every candidate in result { is_within(corpus, candidate) or is_gap(candidate) }
  claim every candidate in result { is_earned(corpus, anchor, reading_of(candidate)) }

  // Distinctive code that's just where it was proposed is never overlooked.
  claim if anchor.is_distinctive
      and has_copy(corpus.sources[proposal.file].tokens, anchor, proposal.start) {
    result == [copy_candidate(corpus, anchor, proposal, proposal.start, votes)]
  }

  source = corpus.sources[proposal.file]
  copies = copies_voted_for(source, anchor, proposal.start, votes)
  if not copies.is_empty() {
    return copies.map(start => copy_candidate(corpus, anchor, proposal, start, votes))
  }

  span = changed_span(source, anchor, votes)
  if not pins(votes, span, :undiluted) { return [] }

  // Moving the edges to those of lines can lead to a copy that the votes only came near.
  if is_copy_span(source.tokens, anchor, span) {
    return [copy_candidate(corpus, anchor, proposal, span.start, votes)]
  }

  changed = Candidate {
    file: proposal.file,
    span,
    kind: :changed,
    support: total_worth(votes, :diluted),
    undiluted_support: total_worth(votes, :undiluted),
    is_familiar: false,
    is_pinned: pins(votes, span, :diluted),
  }

  proof earns(corpus, anchor, reading_of(changed), Grounds { proposal, votes, copy_at: none })
  [changed]
}

// Describes a place that has the very same tokens. If its lines have gained others, they've
// changed.
fn copy_candidate(
  corpus: Corpus,
  anchor: Anchor,
  proposal: Proposal,
  start: Int,
  votes: [Vote],
) -> Candidate {
  proved require 0 <= proposal.file < corpus.sources.size, votes.size <= 18
  proved require is_fair(corpus, anchor, proposal, votes)
  proved require has_copy(corpus.sources[proposal.file].tokens, anchor, start)

  claim never panics
  claim if is_hopeless(anchor, votes) { is_negligible(result) }
  claim if result.is_pinned {
    result.undiluted_support == with_copy(anchor, old_points(votes)) >= result.support
  }

  claim is_within(corpus, result)
  claim is_earned(corpus, anchor, reading_of(result)) by {
    earns(corpus, anchor, reading_of(result), Grounds { proposal, votes, copy_at: start })
  }

  span = extent(corpus.sources[proposal.file], anchor, start)
  is_intact = span.size() == anchor.size
  would_be_pinned = anchor.is_distinctive or pins(votes, span, :undiluted)
  Candidate {
    file: proposal.file,
    span,
    kind: if is_intact { :intact } else { :changed },
    support: copy_support(anchor, votes, :diluted),
    undiluted_support: if would_be_pinned { copy_support(anchor, votes, :undiluted) } else { 0 },
    is_familiar: is_intact and has_most_marks(anchor, votes),
    is_pinned: anchor.is_distinctive or pins(votes, span, :diluted),
  }
}

pub fn total_worth(votes: [Vote], counting: Counting) -> Int {
  claim never panics
  claim result >= points(votes)
  claim 0 <= result <= 6 * votes.size
  claim result == if counting is :diluted { points(votes) } else { old_points(votes) }

  votes.sum(vote => Int(vote.worth(counting)))
}

// Finding distinctive code intact adds a point for each token. The votes limit that, since a line
// that's distinctive in its own file, such as a copyright notice, may be in every other file too.
fn copy_support(anchor: Anchor, votes: [Vote], counting: Counting) -> Int {
  claim result
    == with_copy(anchor, if counting is :diluted { points(votes) } else { old_points(votes) })

  worth = total_worth(votes, counting)
  worth
    + if anchor.is_distinctive { min(min(Int(anchor.size), max_copy_bonus), 2 * worth) } else { 0 }
}

fn has_most_marks(anchor: Anchor, votes: [Vote]) -> Bool {
  2 * votes.count(vote => vote.is_exact) > anchor.marks.size
}

// Returns the starts of the copies that a proposal's votes count for.
fn copies_voted_for(source: Source, anchor: Anchor, proposed: Int, votes: [Vote]) -> List<Int> {
  proved require votes.size > 0, -(1 << 36) <= proposed <= 1 << 36

  claim never panics
  claim every start in result { has_copy(source.tokens, anchor, start) }
  claim if anchor.is_distinctive and has_copy(source.tokens, anchor, proposed) {
    result == [proposed]
  }

  if anchor.is_distinctive {
    if is_copy_at(source.tokens, anchor, proposed) { return [proposed] }
    return find_copies(source.tokens, anchor, proposed - max_drift, proposed + max_drift)
  }

  // Code as common as a brace is part of many other lines, so it has to have its lines to itself.
  // It also has to be between where the marks on its two sides expect it.
  if is_whole_copy_at(source, anchor, proposed) { return [proposed] }
  rough = estimate_span(votes, anchor.size)
  (a, b) = (rough.start, rough.end - anchor.size)
  find_whole_copies(source, anchor, min(a, b), max(a, b))
}

// Returns what has taken the code's place. The span is empty if its neighbors have
// closed the gap.
fn changed_span(source: Source, anchor: Anchor, votes: [Vote]) -> Span {
  proved require votes.size > 0

  claim never panics
  claim source.has(result) or result.start == result.end

  rough = estimate_span(votes, anchor.size)
  within_file = Span { start: max(rough.start, 0), end: min(rough.end, source.tokens.count()) }
  gap = Span { start: within_file.start, end: within_file.start }
  if within_file.size() <= 0 { return gap }
  if not anchor.is_on_lines { return within_file }
  snapped = source.snap(within_file)
  if snapped.size() > 0 { return snapped }

  // What's left of the code may have been joined to a longer line.
  if has_vote_inside(votes, within_file, :undiluted) { source.widen(within_file) } else { gap }
}

// Works out each edge from the mark that's least likely to have an edit between itself and that
// edge.
pub fn estimate_span(votes: [Vote], size: u32) -> Span {
  proved require votes.size > 0

  claim never panics

  for_start = votes.min_by(vote => risk_of_shift(vote.offset))
    else panic("a proposal has its own mark's vote")
  for_end = votes.min_by(vote => risk_of_shift(size - run_size - vote.offset))
    else panic("the same votes had one")
  Span { start: for_start.start(), end: for_end.start() + size }
}

// Takes how far a mark starts on the code's side of an edge. The code is known to have changed, so
// a mark that includes any of it is trusted less than one that's just outside.
fn risk_of_shift(depth: Int) -> Int {
  if depth <= -run_size { -depth - run_size } else { 16 + 2 * depth }
}

fn pins(votes: [Vote], span: Span, counting: Counting) -> Bool {
  claim if counting is :diluted { result == is_held(votes, span) }

  has_vote_inside(votes, span, counting)
    or (votes.any(vote => vote.side is :before and vote.at < span.start)
      and votes.any(vote => vote.side is :after and vote.at + run_size > span.end))
}

fn has_vote_inside(votes: [Vote], span: Span, counting: Counting) -> Bool {
  votes.any(
    vote => vote.side is :inside
      and vote.weight_by(counting) > 0
      and span.start <= vote.at < span.end
  )
}

// Removes the gaps. One that's the best reading of its place removes the other readings too.
fn without_deleted(take found: List<Candidate>) -> List<Candidate> {
  proved require every candidate in found { candidate.span.start <= candidate.span.end }

  claim never panics
  claim every candidate in old found {
    result.has(candidate)
      or is_gap(candidate)
      or any gap in old found { is_overruled_by(gap, candidate) }
  }

  claim every candidate in result {
    (old found).has(candidate) and candidate.span.start < candidate.span.end
  }

  gaps = found.filter(gap => gap.span.size() == 0 and not found.any(other => outweighs(other, gap)))
  found.retain(candidate => {
    candidate.span.size() > 0 and not gaps.any(gap => is_same_place(gap, candidate))
  })

  found
}

// This goes by undiluted support, so that copies elsewhere can't make code look deleted.
fn outweighs(a: Candidate, b: Candidate) -> Bool {
  a.undiluted_support > b.undiluted_support and is_same_place(a, b)
}

// The marks on each side of an edit make their own proposals for one place, which mustn't become
// each other's rivals.
fn best_of_each_place(take found: List<Candidate>) -> List<Candidate> {
  proved require every candidate in found { candidate.span.start < candidate.span.end }

  claim never panics
  claim every candidate in old found { is_represented(result, candidate) }
  claim every candidate in result {
    any reading in old found {
      candidate == Candidate { ..reading, undiluted_support: candidate.undiluted_support }
    }
  }

  found.sort_by(candidate => candidate.rank())

  // A table can hold very many intact copies, so those aren't compared in pairs.
  var kept = List<Candidate>(), changed = List<Int>(), copies = Map<(Int, Span), Int>()
  for at, candidate in found {
    invariant every j in 0..at { is_represented(kept, found[j]) }
    invariant every one in kept {
      one.span.start < one.span.end
        and every j in at..found.size { found[j].support <= one.support }
    }

    invariant every i in changed { 0 <= i < kept.size }
    invariant every place, i in copies {
      0 <= i < kept.size and kept[i].file == place.0 and kept[i].span == place.1
    }

    invariant every one in kept {
      any reading in found {
        one == Candidate { ..reading, undiluted_support: one.undiluted_support }
      }
    }

    better = if candidate.is_intact() {
      changed.first_where(i => is_same_place(kept[i], candidate))
        else copies.get((candidate.file, candidate.span))
    } else {
      kept.find_where(other => is_same_place(other, candidate))
    }

    if better is some(i) {
      kept[i].undiluted_support = max(kept[i].undiluted_support, candidate.undiluted_support)
      continue
    }

    if candidate.is_intact() {
      copies[(candidate.file, candidate.span)] = kept.size
    } else {
      changed.push(kept.size)
    }

    kept.push(candidate)
  }

  kept
}

pub fn is_same_place(a: Candidate, b: Candidate) -> Bool {
  if a.file != b.file { return false }

  // Repetitive code can have two intact copies that overlap, and those are two places. An offer is
  // kept apart from an intact copy in the same way.
  if not (a.is_changed() or b.is_changed()) { return a.span == b.span }
  if a.span.size() > 0 and b.span.size() > 0 { return a.span.overlaps(b.span) }
  a.is_changed() and b.is_changed() and a.span.start <= b.span.end and b.span.start <= a.span.end
}

pub spec fn is_within(corpus: Corpus, candidate: Candidate) -> Bool {
  corpus.sources.get(candidate.file) is some(source) and source.has(candidate.span)
}
