// Says what a place's support has to rest on, in terms of the anchor and the file alone. Only
// claims use it, and it has its own copy of each number, so that a slip in the search can't change
// both.
part proofs/witnesses

import ./anchor { Alone, Anchor, Mark, Side }
import ./corpus { Corpus }
import ./source { Place, Source }
import ./tokens { RunHasher, Span, Tokens }
import ./verdict { Candidate }
import ./votes { Proposal, Vote, Voter }
import ./winnow { Key, fingerprints, key_at }

// A mark is worth the less of what it was and what it is now, and boilerplate is worth nothing.
pub spec fn weight_now(corpus: Corpus, mark: Mark) -> Int {
  count = corpus.find(mark.key).count()
  if count > 64 { return 0 }
  if count > 16 { return min(mark.weight, 1) }
  if count > 4 { return min(mark.weight, 2) }
  if count > 2 { return min(mark.weight, 3) }
  if count == 2 { min(mark.weight, 4) } else { mark.weight }
}

pub spec fn offset_of(anchor: Anchor, mark: Mark) -> Int {
  mark.distance + if mark.is_from_end { anchor.size } else { 0 }
}

pub spec fn has_run(tokens: Tokens, key: Key, at: Int) -> Bool {
  0 <= at <= tokens.count() - 4 and key_at(tokens, at) == key
}

// Whether the commented tokens start here, going by their hash.
pub spec fn has_copy(tokens: Tokens, anchor: Anchor, start: Int) -> Bool {
  RunHasher(anchor.size).is_at(tokens, anchor.digest, start)
}

// Whether a place has just those tokens.
pub spec fn is_copy(source: Source, anchor: Anchor, place: Place) -> Bool {
  any span: Span {
    is_just_copy(source.tokens, anchor, span) and place == source.place(span)
  }
}

// Whether a place has some other tokens.
pub spec fn is_altered(source: Source, anchor: Anchor, place: Place) -> Bool {
  any span: Span {
    source.has(span)
      and place == source.place(span)
      and not is_just_copy(source.tokens, anchor, span)
  }
}

pub spec fn is_just_copy(tokens: Tokens, anchor: Anchor, span: Span) -> Bool {
  has_copy(tokens, anchor, span.start) and span.end == span.start + anchor.size
}

// Whether a span has just those tokens, and has its lines to itself if the comment did.
pub spec fn is_whole_copy(source: Source, anchor: Anchor, span: Span) -> Bool {
  is_just_copy(source.tokens, anchor, span)
    and (not anchor.is_on_lines or (source.breaks_at(span.start) and source.breaks_at(span.end)))
}

// Whether a line has just those tokens, and is at a spot or one line above or below it.
pub spec fn is_beside(source: Source, anchor: Anchor, spot: Span, line: Span) -> Bool {
  source.is_line_near(spot, line) and is_just_copy(source.tokens, anchor, line)
}

pub spec fn has_no_copy_beside(source: Source, anchor: Anchor, place: Place) -> Bool {
  any spot: Span {
    source.has(spot)
      and place == source.place(spot)
      and every line: Span { not is_beside(source, anchor, spot, line) }
  }
}

pub spec fn is_on_side(anchor: Anchor, offset: Int, side: Side) -> Bool {
  (side is :before) == (offset < 0) and (side is :inside) == (0 <= offset <= anchor.size - 4)
}

pub spec fn speaks_for_its_mark(corpus: Corpus, anchor: Anchor, voter: Voter) -> Bool {
  anchor.marks.get(voter.mark) is some(mark)
    and voter.key == mark.key
    and voter.offset == offset_of(anchor, mark)
    and is_on_side(anchor, voter.offset, voter.side)
    and voter.weight == weight_now(corpus, mark)
    and voter.old_weight == mark.weight
}

// Whether each mark has exactly one voter.
pub spec fn is_electorate(corpus: Corpus, anchor: Anchor, voters: [Voter]) -> Bool {
  voters.size == anchor.marks.size
    and (every voter in voters { speaks_for_its_mark(corpus, anchor, voter) })
    and (every j in 0..voters.size {
      every i in 0..j { voters[i].mark != voters[j].mark }
    })
    and every i in 0..anchor.marks.size {
      any voter in voters { voter.mark == i }
    }
}

// A real vote is for a mark that's really there, or is a weightless one from the edge of the file.
pub spec fn is_real(corpus: Corpus, anchor: Anchor, proposal: Proposal, vote: Vote) -> Bool {
  opaque
  source = corpus.sources.get(proposal.file) else return false
  tokens = source.tokens
  drift = (vote.at - vote.offset - proposal.start).abs()
  if drift > 64 + anchor.size or (vote.is_exact and drift > 0) { return false }
  if anchor.marks.get(vote.mark) is some(mark) {
    return has_run(tokens, mark.key, vote.at)
      and vote.offset == offset_of(anchor, mark)
      and is_on_side(anchor, vote.offset, vote.side)
      and vote.weight == weight_now(corpus, mark)
      and vote.old_weight == mark.weight
  }

  is_top = vote.side is :before and vote.at == -4 and anchor.start <= 8
  is_bottom = vote.side is :after and vote.at == tokens.count() and anchor.tail <= 8
  (is_top or is_bottom) and vote.weight == 0 and vote.old_weight == 0
}

// Whether the votes are all real, and no mark has two.
pub spec fn is_fair(corpus: Corpus, anchor: Anchor, proposal: Proposal, votes: [Vote]) -> Bool {
  (every vote in votes { is_real(corpus, anchor, proposal, vote) }) and every j in 0..votes.size {
    every i in 0..j { votes[i].mark != votes[j].mark }
  }
}

// Whether every mark that's just where the proposal has it got an exact vote.
pub spec fn misses_no_mark(tokens: Tokens, anchor: Anchor, start: Int, votes: [Vote]) -> Bool {
  every i, mark in anchor.marks {
    if has_run(tokens, mark.key, start + offset_of(anchor, mark)) {
      any vote in votes { vote.mark == i and vote.is_exact }
    }
  }
}

pub spec fn points(votes: [Vote]) -> Int {
  votes.sum(vote => if vote.is_exact { vote.weight } else { vote.weight * 2 / 3 })
}

// What the votes would come to if no mark had become more common since the anchor was made.
pub spec fn old_points(votes: [Vote]) -> Int {
  votes.sum(vote => if vote.is_exact { vote.old_weight } else { vote.old_weight * 2 / 3 })
}

// The old weights of the marks on one side that are just where they'd be if the code started here.
pub spec fn side_points(tokens: Tokens, anchor: Anchor, start: Int, side: Side) -> Int {
  anchor.marks.sum(mark => {
    offset = offset_of(anchor, mark)
    is_here = is_on_side(anchor, offset, side) and has_run(tokens, mark.key, start + offset)
    if is_here { mark.weight } else { 0 }
  })
}

// Whether the commented code is in a span, and the code on one side is enough to tell that: it
// gives 14 points, which is more than the look-alike had and than it gives any other start.
pub spec fn is_singled_out(
  corpus: Corpus,
  anchor: Anchor,
  file: Int,
  span: Span,
  side: Side,
) -> Bool {
  source = corpus.sources.get(file) else return false
  own = side_points(source.tokens, anchor, span.start, side)
  is_whole_copy(source, anchor, span)
    and side is not :inside
    and own >= 14
    and own > anchor.lookalike
    and every i, other in corpus.sources {
      every start: Int {
        (i == file and start == span.start) or side_points(other.tokens, anchor, start, side) < own
      }
    }
}

// Adds the bonus for finding the commented tokens intact.
pub spec fn with_copy(anchor: Anchor, total: Int) -> Int {
  total + if anchor.is_distinctive { min(min(anchor.size, 12), 2 * total) } else { 0 }
}

// Whether some of the commented code that isn't boilerplate is in a span, or its neighbors are on
// both sides of it.
pub spec fn is_held(votes: [Vote], span: Span) -> Bool {
  (any vote in votes {
    vote.side is :inside and vote.weight > 0 and span.start <= vote.at < span.end
  })
    or ((any vote in votes { vote.side is :before and vote.at < span.start })
      and any vote in votes { vote.side is :after and vote.at + 4 > span.end })
}

// What a candidate says about a place.
pub data Reading { file: Int, span: Span, support: Int, is_intact: Bool, is_pinned: Bool }

pub spec fn reading_of(candidate: Candidate) -> Reading {
  Reading {
    file: candidate.file,
    span: candidate.span,
    support: candidate.support,
    is_intact: candidate.is_intact(),
    is_pinned: candidate.is_pinned,
  }
}

// Whether a reading is just what some votes give, with the commented tokens at `copy_at` if any.
pub spec fn follows_from(
  tokens: Tokens,
  anchor: Anchor,
  votes: [Vote],
  copy_at: Int?,
  reading: Reading,
) -> Bool {
  start = copy_at
    else return reading.support == points(votes)
      and not reading.is_intact
      and not is_just_copy(tokens, anchor, reading.span)
      and reading.is_pinned == is_held(votes, reading.span)
  has_copy(tokens, anchor, start)
    and reading.span.start <= start <= reading.span.end - anchor.size
    and reading.support == with_copy(anchor, points(votes))
    and reading.is_intact == (reading.span.end - reading.span.start == anchor.size)
    and reading.is_pinned == (anchor.is_distinctive or is_held(votes, reading.span))
}

pub data Grounds { proposal: Proposal, votes: List<Vote>, copy_at: Int? }

pub spec fn rests_on(corpus: Corpus, anchor: Anchor, reading: Reading, grounds: Grounds) -> Bool {
  grounds.proposal.file == reading.file
    and corpus.sources.get(reading.file) is some(source)
    and is_fair(corpus, anchor, grounds.proposal, grounds.votes)
    and follows_from(source.tokens, anchor, grounds.votes, grounds.copy_at, reading)
}

// Whether a reading's support, and its being pinned or intact, all follow from a fair vote.
pub spec fn is_earned(corpus: Corpus, anchor: Anchor, reading: Reading) -> Bool {
  opaque
  any grounds: Grounds { rests_on(corpus, anchor, reading, grounds) }
}

pub proof fn earns(corpus: Corpus, anchor: Anchor, reading: Reading, grounds: Grounds) {
  require rests_on(corpus, anchor, reading, grounds)

  claim is_earned(corpus, anchor, reading)
}

// Whether one of the anchor's marks is in a file, and isn't boilerplate.
pub spec fn is_witness(corpus: Corpus, anchor: Anchor, tokens: Tokens, number: Int) -> Bool {
  opaque
  anchor.marks.get(number) is some(mark)
    and mark.weight > 0
    and corpus.find(mark.key).count() <= 64
    and any at: Int { has_run(tokens, mark.key, at) }
}

// Whether the commented tokens start here, and have a fingerprint that isn't boilerplate.
pub spec fn has_rare_copy(corpus: Corpus, anchor: Anchor, tokens: Tokens, start: Int) -> Bool {
  has_copy(tokens, anchor, start)
    and any print in fingerprints(tokens, start, start + anchor.size) {
      corpus.find(print.key).count() <= 64
    }
}

// Whether a file has three such marks, or has one and such a copy too.
pub spec fn has_witnesses(corpus: Corpus, anchor: Anchor, tokens: Tokens) -> Bool {
  any k in 0..anchor.marks.size {
    is_witness(corpus, anchor, tokens, k)
      and ((any start: Int { has_rare_copy(corpus, anchor, tokens, start) })
        or any j in 0..anchor.marks.size {
          j != k and is_witness(corpus, anchor, tokens, j) and any i in 0..anchor.marks.size {
            i != j and i != k and is_witness(corpus, anchor, tokens, i)
          }
        })
  }
}
