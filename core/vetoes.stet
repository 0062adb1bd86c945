// Reasons to refuse a place that has won the vote.
import ./anchor { Anchor, max_weight, weight_of }
import ./copies { find_distinctive_copy }
import ./corpus { Corpus }
import ./evidence { has_copy, has_witnesses, is_earned, reading_of, strong_needs_witnesses }
import ./marks { is_part_of }
import ./tokens { Tokens }
import ./verdict { Candidate, max_copy_bonus, min_support }
import ./votes { Voter, edge_distance, max_drift, voters_for }
import ./winnow { fingerprints, has_key, run_size }

// Whether the winner needed the bonus for intact code, and that code has no fingerprint but
// boilerplate. A notice can be in every file, and still be distinctive within each.
pub fn rests_on_boilerplate(corpus: Corpus, anchor: Anchor, winner: Candidate) -> Bool {
  proved require corpus.sources.get(winner.file) is some(source) and source.has(winner.span)
  proved require winner.support >= 14, is_earned(corpus, anchor, reading_of(winner))

  claim never panics
  claim result or has_witnesses(corpus, anchor, corpus.sources[winner.file].tokens)

  proof strong_needs_witnesses(corpus, anchor, reading_of(winner))
  if winner.support - min(Int(anchor.size), max_copy_bonus) >= min_support { return false }
  tokens = corpus.sources[winner.file].tokens
  start = find_distinctive_copy(tokens, anchor, winner.span) else return false
  is_boilerplate(corpus, anchor, tokens, start)
}

// Whether the commented tokens, which are at `start`, have no fingerprint but boilerplate. One file
// alone can't show what's common in the others, so there the anchor is asked too.
pub fn is_boilerplate(corpus: Corpus, anchor: Anchor, tokens: Tokens, start: Int) -> Bool {
  proved require has_copy(tokens, anchor, start)

  fingerprints(tokens, start, start + anchor.size).all(print => {
    weight_of(corpus.find(print.key).count()) == 0
      or (corpus.is_alone and not anchor.shows_rare_code(print.key))
  })
}

// Whether the code seems to have been deleted from close by, and the winner may have been there all
// along. The anchor's `lookalike` can't tell, since similar code only gets the votes of the marks
// around the commented code once that's out of the way.
pub fn may_be_neighbor(corpus: Corpus, anchor: Anchor, winner: Candidate) -> Bool {
  proved require corpus.sources.get(winner.file) is some(source) and source.has(winner.span)

  claim never panics

  (tokens, span) = (corpus.sources[winner.file].tokens, winner.span)
  voters = voters_for(corpus, anchor)

  // Code that moves a few lines leaves a closed gap too, so what's unique to it is trusted. But the
  // two sides of a cut can spell the commented tokens between them.
  if find_distinctive_copy(tokens, anchor, span) is some(start) {
    return has_closed_gap(tokens, anchor, voters, start + 1, start + anchor.size - 1)
  }

  // A mark with the full weight was nowhere else.
  if anchor.marks.any(
    mark => mark.weight == max_weight and is_part_of(tokens, anchor, mark, span)
  ) {
    return false
  }

  reach = max_drift + Int(anchor.size)
  has_closed_gap(tokens, anchor, voters, span.start - reach, span.end + reach)
}

fn has_closed_gap(tokens: Tokens, anchor: Anchor, voters: [Voter], first: Int, last: Int) -> Bool {
  for cut in max(first, 0)..=min(last, tokens.count()) {
    if was_cut_at(tokens, anchor, voters, cut) { return true }
  }

  false
}

// Whether most of the marks around the code, with some on each side, are just where they would be
// if it had been cut out at a token. The file's edge can stand in for one side.
fn was_cut_at(tokens: Tokens, anchor: Anchor, voters: [Voter], cut: Size) -> Bool {
  around = voters.count(voter => voter.offset <= -run_size or voter.offset >= anchor.size)
  before = voters.count(
    voter => voter.offset <= -run_size and has_key(tokens, voter.key, cut + voter.offset)
  )
  after = voters.count(
    voter => voter.offset >= anchor.size
      and has_key(tokens, voter.key, cut + voter.offset - anchor.size)
  )

  is_at_top = anchor.start <= edge_distance and cut == anchor.start
  is_at_bottom = anchor.tail <= edge_distance and cut + anchor.tail == tokens.count()
  (before > 0 or is_at_top) and (after > 0 or is_at_bottom) and 2 * (before + after) > around
}
