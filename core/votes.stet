// An anchor's marks propose where its code may start, and then vote on each proposal.
import ./anchor { Anchor, Side, Weight, max_marks, side_of, weight_of }
import ./corpus { Corpus }
import ./evidence { has_run, is_electorate, is_fair, misses_no_mark, speaks_for_its_mark }
import ./postings { Positions }
import ./winnow { Key, has_key, run_size }

// An edit shifts the marks on one side of it. A mark still counts if it has drifted this many
// tokens, plus the size of the commented code.
pub const max_drift = 64

// Code within this many tokens of its file's top or bottom counts as being there.
pub const edge_distance = 8

const sample_size = 64

// A number of tokens, within a file or a little outside it.
pub type Offset = Int where -(1 << 34) <= it <= 1 << 34
pub type Position = Int where -(1 << 36) <= it <= 1 << 36

// A mark, with what the new revision says about it.
pub data Voter {
  // Which of the anchor's marks it is.
  mark: Int,
  key: Key,
  offset: Offset,
  side: Side,
  weight: Weight,

  // Its weight when the anchor was made, before any new copies diluted it.
  old_weight: Weight,
  positions: Positions,
} where weight <= old_weight

// Returns them with the weightiest first. That goes by their old weights, as does all else about
// finding votes, so copies of some code elsewhere only change what its votes are worth.
pub fn voters_for(corpus: Corpus, anchor: Anchor) -> List<Voter> {
  claim is_electorate(corpus, anchor, result)

  voters = List.filled_by(anchor.marks.size, i => voter_for(corpus, anchor, i))

  voters.sorted_by(voter => -voter.old_weight)
}

fn voter_for(corpus: Corpus, anchor: Anchor, number: Int) -> Voter {
  require 0 <= number < anchor.marks.size

  claim result.mark == number and speaks_for_its_mark(corpus, anchor, result)

  mark = anchor.marks[number]
  positions = corpus.find(mark.key)
  offset = mark.offset(anchor.size)
  Voter {
    mark: number,
    key: mark.key,
    offset,
    side: side_of(offset, anchor.size),

    // A run that was boilerplate isn't good evidence just because its other copies are gone.
    weight: min(mark.weight, weight_of(positions.count())),
    old_weight: mark.weight,
    positions,
  }
}

// A token at which the code may start. It can be outside the file, if the code has been cut short.
pub data Proposal { file: Int, start: Position }

// Returns each start that a mark points to, once. Boilerplate proposes nothing, which limits the
// work for an anchor however repetitive the files are.
pub fn proposals(corpus: Corpus, voters: [Voter]) -> List<Proposal> {
  proved require corpus.sources.size > 0

  claim every proposal in result { 0 <= proposal.file < corpus.sources.size }
  claim every voter in voters {
    if voter.weight > 0 {
      every i in 0..voter.positions.count() { result.has(proposal_at(corpus, voter, i)) }
    }
  }

  var all = List<Proposal>()
  for voter in voters {
    if voter.weight == 0 { continue }
    for i in 0..voter.positions.count() { all.push(proposal_at(corpus, voter, i)) }
  }

  distinct(all)
}

// Returns the first few starts that the rarest boilerplate mark points to. It's only a sample, so
// it can show that there are copies of the code, and can't choose between them.
pub fn boilerplate_sample(corpus: Corpus, voters: [Voter]) -> List<Proposal> {
  proved require corpus.sources.size > 0

  claim every proposal in result { 0 <= proposal.file < corpus.sources.size }

  common = voters.filter(voter => voter.weight == 0 and voter.positions.count() > 0)
  rarest = common.min_by(voter => voter.positions.count()) else return []
  sample_of(corpus, rarest)
}

// Returns the first few starts for each mark that has become boilerplate since the anchor was made.
// These can show that the code was copied many times, even if it was edited too.
pub fn dilution_sample(corpus: Corpus, voters: [Voter]) -> List<Proposal> {
  proved require corpus.sources.size > 0

  claim every proposal in result { 0 <= proposal.file < corpus.sources.size }

  distinct(
    voters
      .filter(voter => voter.weight == 0 and voter.old_weight > 0)
      .flat_map(voter => sample_of(corpus, voter))
  )
}

pub fn proposed_starts(corpus: Corpus, voters: [Voter]) -> List<Proposal> {
  proved require corpus.sources.size > 0

  proposals(corpus, voters) + dilution_sample(corpus, voters)
}

// Whether a start is proposed by a mark, or is in the sample of one that has become boilerplate.
pub spec fn is_proposed(corpus: Corpus, anchor: Anchor, file: Int, start: Int) -> Bool {
  corpus.sources.size > 0
    and voters_for(corpus, anchor) returns _
    and if voters_for(corpus, anchor) returns voters {
      proposals(corpus, voters) returns _
        and dilution_sample(corpus, voters) returns _
        and any proposal in proposals(corpus, voters) + dilution_sample(corpus, voters) {
          proposal.file == file and proposal.start == start
        }
    }
}

fn sample_of(corpus: Corpus, voter: Voter) -> List<Proposal> {
  proved require corpus.sources.size > 0

  claim every proposal in result { 0 <= proposal.file < corpus.sources.size }

  List.filled_by(min(voter.positions.count(), sample_size), i => proposal_at(corpus, voter, i))
}

fn distinct(take all: List<Proposal>) -> List<Proposal> {
  claim every proposal in result { (old all).has(proposal) }
  claim every proposal in old all { result.has(proposal) }

  all.sort_by(proposal => (proposal.file, proposal.start))
  all.dedup()
  all
}

fn proposal_at(corpus: Corpus, voter: Voter, occurrence: Int) -> Proposal {
  proved require corpus.sources.size > 0

  claim 0 <= result.file < corpus.sources.size

  position = voter.positions.get(occurrence)
  file = corpus.file_at(position)
  Proposal { file, start: position - corpus.firsts[file] - voter.offset }
}

// A mark that was found at the token `at`. It's exact if that's just where the proposal has it.
pub data Vote {
  // Which of the anchor's marks it is. The top of the file is -1, and the bottom is -2.
  mark: Int,
  at: Position,
  offset: Offset,
  side: Side,
  weight: Weight,
  old_weight: Weight,
  is_exact: Bool,
} where weight <= old_weight

// Whether to count votes by their weights now, or by those that they had when the anchor was made.
pub type Counting = diluted | undiluted

pub fn Vote.weight_by(self, counting: Counting) -> Weight {
  if counting is :diluted { @weight } else { @old_weight }
}

// One that has drifted is worth two thirds, so the better aligned of two similar lines wins.
pub fn Vote.worth(self, counting: Counting) -> Weight {
  if @is_exact { @weight_by(counting) } else { @weight_by(counting) * 2 / 3 }
}

// Where the code would start if nothing between it and this mark had changed.
pub fn Vote.start(self) -> Int { @at - @offset }

// Returns the votes for a proposal.
pub fn collect_votes(
  corpus: Corpus,
  anchor: Anchor,
  voters: [Voter],
  proposal: Proposal,
) -> List<Vote> {
  proved require 0 <= proposal.file < corpus.sources.size, is_electorate(corpus, anchor, voters)

  claim never panics
  claim result.size <= 2 * max_marks + 2 and is_fair(corpus, anchor, proposal, result)
  claim misses_no_mark(corpus.sources[proposal.file].tokens, anchor, proposal.start, result)

  reach = max_drift + Int(anchor.size)
  var votes = exact_votes(corpus, anchor, voters, proposal)

  // The rarest go first, so that they steer a repeated run to the right one of its copies.
  for voter in voters {
    invariant is_fair(corpus, anchor, proposal, votes)
      and every vote in votes { anchor.marks.get(vote.mark) is not none }

    if find_drifted(corpus, voter, proposal, reach, votes) is some(at) {
      prove every vote in votes { vote.mark != voter.mark }

      votes.push(voter.vote(at, false))
    }
  }

  // Code at the top or bottom of a file has no marks on that side, so the file's edge stands in
  // for one. It's like a run that's just outside the file, and has no weight.
  top = edge_vote(-1, -run_size, -Int(anchor.start) - run_size, :before)
  bottom = edge_vote(
    -2,
    corpus.sources[proposal.file].tokens.count(),
    Int(anchor.size) + anchor.tail,
    :after,
  )
  if anchor.start <= edge_distance and (top.start() - proposal.start).abs() <= reach {
    votes.push(top)
  }

  if anchor.tail <= edge_distance and (bottom.start() - proposal.start).abs() <= reach {
    votes.push(bottom)
  }

  votes
}

fn exact_votes(corpus: Corpus, anchor: Anchor, voters: [Voter], proposal: Proposal) -> List<Vote> {
  proved require 0 <= proposal.file < corpus.sources.size, is_electorate(corpus, anchor, voters)

  claim never panics
  claim result.size <= max_marks and is_fair(corpus, anchor, proposal, result)
  claim every vote in result { anchor.marks.get(vote.mark) is not none }
  claim misses_no_mark(corpus.sources[proposal.file].tokens, anchor, proposal.start, result)

  tokens = corpus.sources[proposal.file].tokens
  var votes = List<Vote>()

  // This leaves room for the drifted votes too, and for the file's two edges.
  votes.reserve(voters.size + 2)
  for i, voter in voters {
    invariant every vote in votes {
      any j in 0..i { voters[j].mark == vote.mark }
    }

    invariant every j in 0..i {
      if has_run(tokens, voters[j].key, proposal.start + voters[j].offset) {
        any vote in votes { vote.mark == voters[j].mark and vote.is_exact }
      }
    }

    expected = proposal.start + voter.offset
    if has_key(tokens, voter.key, expected) { votes.push(voter.vote(expected, true)) }
  }

  votes
}

// Looks for a mark that hasn't voted yet. It may have drifted, but has to keep its order.
fn find_drifted(
  corpus: Corpus,
  voter: Voter,
  proposal: Proposal,
  reach: Int,
  votes: [Vote],
) -> Int? {
  proved require 0 <= proposal.file < corpus.sources.size, 0 <= reach <= 1 << 33

  claim never panics
  claim if result is some(at) {
    has_run(corpus.sources[proposal.file].tokens, voter.key, at)
      and (at - voter.offset - proposal.start).abs() <= reach
      and every vote in votes { vote.offset != voter.offset }
  }

  guide = try votes.min_by(vote => (vote.offset - voter.offset).abs())
  if guide.offset == voter.offset { return none }
  tokens = corpus.sources[proposal.file].tokens
  expected = proposal.start + voter.offset
  var low = max(expected - reach, 0), high = min(expected + reach + 1, tokens.count())
  for vote in votes {
    invariant expected - reach <= low <= 1 << 37 and -(1 << 37) <= high <= expected + reach + 1

    if vote.offset < voter.offset { low = max(low, vote.at + 1) } else { high = min(high, vote.at) }
  }

  likely = guide.start() + voter.offset
  if low <= likely < high and has_key(tokens, voter.key, likely) { return likely }
  if voter.old_weight == 0 { return none }
  first = Int(corpus.firsts[proposal.file])
  at = (try voter.positions.nearest(first + likely, first + low, first + high)) - first

  // The table is only tested, so it isn't taken at its word.
  if has_key(tokens, voter.key, at) { at } else { none }
}

fn edge_vote(mark: Int, at: Position, offset: Offset, side: Side) -> Vote {
  Vote { mark, at, offset, side, weight: 0, old_weight: 0, is_exact: false }
}

fn Voter.vote(self, at: Position, is_exact: Bool) -> Vote {
  Vote {
    mark: @mark,
    at,
    offset: @offset,
    side: @side,
    weight: @weight,
    old_weight: @old_weight,
    is_exact,
  }
}
