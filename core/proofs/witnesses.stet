// Why 14 points can't come from boilerplate, or from a mark or two.
part of evidence

pub proof fn strong_needs_witnesses(corpus: Corpus, anchor: Anchor, reading: Reading) {
  require is_earned(corpus, anchor, reading),
    reading.support >= 14,
    0 <= reading.file < corpus.sources.size

  spec tokens = corpus.sources[reading.file].tokens
  claim has_witnesses(corpus, anchor, tokens)
  claim reading.is_intact == is_just_copy(tokens, anchor, reading.span)

  prove every grounds: Grounds {
    if rests_on(corpus, anchor, reading, grounds) { has_witnesses(corpus, anchor, tokens) }
  } by {
    points_need_votes(grounds.votes)
    prove every vote in grounds.votes {
      if vote.weight > 0 {
        0 <= vote.mark < anchor.marks.size and is_witness(corpus, anchor, tokens, vote.mark)
      }
    }
  }
}

proof fn points_need_votes(votes: [Vote]) {
  claim if points(votes) > 0 {
    any i in 0..votes.size { votes[i].weight > 0 }
  }

  claim if points(votes) > 6 {
    any j in 0..votes.size {
      votes[j].weight > 0 and any i in 0..j { votes[i].weight > 0 }
    }
  }

  claim if points(votes) > 12 {
    any k in 0..votes.size {
      votes[k].weight > 0 and any j in 0..k {
        votes[j].weight > 0 and any i in 0..j { votes[i].weight > 0 }
      }
    }
  }

  if votes.size > 0 { points_need_votes(votes[..votes.size - 1]) }
}
