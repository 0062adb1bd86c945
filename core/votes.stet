// An anchor's marks propose where its code may start, and then vote on each proposal.
import ./anchor { Anchor, Side, Weight, side_of, weight_of }
import ./corpus { Corpus }
import ./postings { Positions }
import ./winnow { Key, key_at, run_size }

// An edit shifts the marks on one side of it. A mark still counts if it has drifted this many
// tokens, plus the size of the commented code.
pub const max_drift = 64

// A mark, with what the new revision says about it.
pub data Voter { key: Key, offset: Int, side: Side, weight: Weight, positions: Positions }

pub fn voters_for(corpus: Corpus, anchor: Anchor) -> List<Voter> {
  anchor.marks.map(mark => {
    positions = corpus.postings.find(mark.key)
    offset = mark.offset(anchor.size)

    // A run that was boilerplate isn't good evidence just because its other copies are gone.
    weight = min(mark.weight, weight_of(positions.count()))
    Voter { key: mark.key, offset, side: side_of(offset, anchor.size), weight, positions }
  })
}

// A token at which the code may start. It can be outside the file, if the code has been cut short.
pub data Proposal { file: Int, start: Int }

// Returns each start that a mark points to, once. Boilerplate proposes nothing, which limits the
// work for an anchor however repetitive the files are.
pub fn proposals(corpus: Corpus, voters: [Voter]) -> List<Proposal> {
  var all = List<Proposal>()
  for voter in voters {
    if voter.weight == 0 { continue }
    for i in 0..voter.positions.count() { all.push(proposal_at(corpus, voter, i)) }
  }

  all.sort_by(proposal => (proposal.file, proposal.start))
  all.dedup()
  all
}

fn proposal_at(corpus: Corpus, voter: Voter, occurrence: Int) -> Proposal {
  position = voter.positions.get(occurrence)
  file = corpus.file_at(position)
  Proposal { file, start: position - corpus.firsts[file] - voter.offset }
}

// A mark that was found `drift` tokens after where a proposal would have it.
pub data Vote { offset: Int, side: Side, weight: Weight, drift: Int }

// One that has drifted is worth two thirds, so the better aligned of two similar lines wins.
pub fn Vote.worth(self) -> Weight {
  if @drift == 0 { @weight } else { @weight * 2 / 3 }
}

// Replaces `votes` with the votes for a proposal, which are at most one for each mark.
pub fn collect_votes(
  corpus: Corpus,
  voters: [Voter],
  code_size: Int,
  proposal: Proposal,
  edit votes: List<Vote>,
) {
  tokens = corpus.sources[proposal.file].tokens
  first = Int(corpus.firsts[proposal.file])
  reach = max_drift + code_size
  votes.clear()
  for voter in voters {
    expected = proposal.start + voter.offset
    var found = expected

    // The run is hashed here, since an edit beside it can stop winnowing from keeping it.
    if not (0 <= expected <= tokens.count() - run_size and key_at(tokens, expected) == voter.key) {
      if voter.weight == 0 { continue }
      (low, high) = (max(expected - reach, 0), min(expected + reach + 1, tokens.count()))
      position = voter.positions.nearest(first + expected, first + low, first + high) else continue
      found = position - first
    }

    votes.push(Vote {
      offset: voter.offset,
      side: voter.side,
      weight: voter.weight,
      drift: found - expected,
    })
  }
}
