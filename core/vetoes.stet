// Reasons to refuse a place that has won the vote.
part proofs/other_code

import ./anchor { Anchor, End, Nearby, max_weight, no_copy, weight_of }
import ./copies { find_distinctive_copy }
import ./corpus { Corpus }
import ./ends { count_marks, fits, identifies, rules_out_old_code }
import ./evidence {
  has_copy, has_run, has_witnesses, is_earned, is_whole_copy, reading_of, strong_needs_witnesses,
}
import ./marks { is_inside, is_part_of }
import ./search { is_within }
import ./source { Source }
import ./survey { was_surveyed_in }
import ./tokens { Span, Tokens }
import ./verdict { Candidate, max_copy_bonus, min_support }
import ./votes { Voter, edge_distance, max_drift, voters_for }
import ./winnow { Key, fingerprints, has_key, key_at, run_size }

// Only an anchor that noted the code nearby can tell that a place may be other code. What it noted
// is passed on, since it also tells where the commented code may be instead.
pub type Veto = boilerplate | neighbor | other_code(Nearby)

// Returns the first reason to refuse the winner, if there is one.
pub fn veto_of(corpus: Corpus, anchor: Anchor, winner: Candidate) -> Veto? {
  proved require is_within(corpus, winner)
  proved require winner.support >= 14, is_earned(corpus, anchor, reading_of(winner))

  claim never panics
  claim if result is none {
    has_witnesses(corpus, anchor, corpus.sources[winner.file].tokens)
  }

  // There are just these three reasons.
  spec is_refused =
    rests_on_boilerplate(corpus, anchor, winner) or may_be_neighbor(corpus, anchor, winner)
  claim (result is some(:boilerplate | :neighbor)) == is_refused
  claim is_refused or (result is some(:other_code(_))) == is_suspect(corpus, anchor, winner)

  if rests_on_boilerplate(corpus, anchor, winner) { return :boilerplate }
  if may_be_neighbor(corpus, anchor, winner) { return :neighbor }

  // An older anchor doesn't know what was nearby. Its winner is trusted, or it could hardly ever
  // be picked once the code was edited.
  nearby = try anchor.nearby()
  if may_be_other_code(corpus.sources[winner.file], anchor, nearby, winner) {
    :other_code(nearby)
  } else {
    none
  }
}

// Whether a place may be other code, as far as this anchor can tell.
pub spec fn is_suspect(corpus: Corpus, anchor: Anchor, place: Candidate) -> Bool {
  is_within(corpus, place)
    and anchor.nearby() is some(nearby)
    and may_be_other_code(corpus.sources[place.file], anchor, nearby, place)
}

// Whether the winner needed the bonus for intact code, and that code has no fingerprint but
// boilerplate. A notice can be in every file, and still be distinctive within each.
fn rests_on_boilerplate(corpus: Corpus, anchor: Anchor, winner: Candidate) -> Bool {
  proved require is_within(corpus, winner)
  proved require winner.support >= 14, is_earned(corpus, anchor, reading_of(winner))

  claim never panics
  claim result or has_witnesses(corpus, anchor, corpus.sources[winner.file].tokens)

  proof strong_needs_witnesses(corpus, anchor, reading_of(winner))
  if winner.support - min(Int(anchor.size), max_copy_bonus) >= min_support { return false }
  tokens = corpus.sources[winner.file].tokens
  start = find_distinctive_copy(tokens, anchor, winner.span) else return false
  is_boilerplate(corpus, anchor, tokens, start)
}

// Whether the commented tokens, which are at `start`, have no fingerprint but boilerplate. One file
// alone can't show what's common in the others, so there the anchor is asked too.
pub fn is_boilerplate(corpus: Corpus, anchor: Anchor, tokens: Tokens, start: Int) -> Bool {
  proved require has_copy(tokens, anchor, start)

  fingerprints(tokens, start, start + anchor.size).all(print => {
    weight_of(corpus.find(print.key).count()) == 0
      or (corpus.is_alone and not anchor.shows_rare_code(print.key))
  })
}

// Whether the code seems to have been deleted from close by, and the winner may have been there all
// along. The anchor's `lookalike` can't tell, since similar code only gets the votes of the marks
// around the commented code once that's out of the way.
fn may_be_neighbor(corpus: Corpus, anchor: Anchor, winner: Candidate) -> Bool {
  proved require is_within(corpus, winner)

  claim never panics

  (tokens, span) = (corpus.sources[winner.file].tokens, winner.span)
  voters = voters_for(corpus, anchor)

  // Code that moves a few lines leaves a closed gap too, so what's unique to it is trusted. But the
  // two sides of a cut can spell the commented tokens between them.
  if find_distinctive_copy(tokens, anchor, span) is some(start) {
    return has_closed_gap(tokens, anchor, voters, start + 1, start + anchor.size - 1)
  }

  // A mark with the full weight was nowhere else.
  if anchor.marks.any(
    mark => mark.weight == max_weight and is_part_of(tokens, anchor, mark, span)
  ) {
    return false
  }

  reach = max_drift + Int(anchor.size)
  has_closed_gap(tokens, anchor, voters, span.start - reach, span.end + reach)
}

fn has_closed_gap(tokens: Tokens, anchor: Anchor, voters: [Voter], first: Int, last: Int) -> Bool {
  for cut in max(first, 0)..=min(last, tokens.count()) {
    if was_cut_at(tokens, anchor, voters, cut) { return true }
  }

  false
}

// Whether most of the marks around the code, with some on each side, are just where they would be
// if it had been cut out at a token. The file's edge can stand in for one side.
fn was_cut_at(tokens: Tokens, anchor: Anchor, voters: [Voter], cut: Size) -> Bool {
  around = voters.count(voter => voter.offset <= -run_size or voter.offset >= anchor.size)
  before = voters.count(
    voter => voter.offset <= -run_size and has_key(tokens, voter.key, cut + voter.offset)
  )
  after = voters.count(
    voter => voter.offset >= anchor.size
      and has_key(tokens, voter.key, cut + voter.offset - anchor.size)
  )

  is_at_top = anchor.start <= edge_distance and cut == anchor.start
  is_at_bottom = anchor.tail <= edge_distance and cut + anchor.tail == tokens.count()
  (before > 0 or is_at_top) and (after > 0 or is_at_bottom) and 2 * (before + after) > around
}

// Whether a place could be other code that was there all along.
fn may_be_other_code(source: Source, anchor: Anchor, nearby: Nearby, place: Candidate) -> Bool {
  proved require source.has(place.span)

  claim never panics

  tokens = source.tokens
  had_no_copy = nearby.top.clearance == no_copy and nearby.bottom.clearance == no_copy
  not ((place.is_intact() and had_no_copy)
    or find_distinctive_copy(tokens, anchor, place.span) is not none
    or has_unrepeated_part(tokens, anchor, nearby, place.span)
    or (rules_out_old_code(tokens, anchor, nearby, place.span, :top)
      and rules_out_old_code(tokens, anchor, nearby, place.span, :bottom)))
}

// Whether a span has a mark from inside the commented code that no other code nearby had.
fn has_unrepeated_part(tokens: Tokens, anchor: Anchor, nearby: Nearby, span: Span) -> Bool {
  for i, mark in anchor.marks {
    if not nearby.is_repeated[i] and is_part_of(tokens, anchor, mark, span) { return true }
  }

  false
}
