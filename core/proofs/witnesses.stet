// Why 14 points can't come from boilerplate, or from a mark or two, and what `is_intact` means.
part of evidence

pub proof fn strong_needs_witnesses(corpus: Corpus, anchor: Anchor, reading: Reading) {
  require is_earned(corpus, anchor, reading),
    reading.support >= 14,
    0 <= reading.file < corpus.sources.size

  spec tokens = corpus.sources[reading.file].tokens
  spec needs_bonus = anchor.is_distinctive
    and reading.support - min(anchor.size, 12) < 14
    and any start in reading.span.start..=reading.span.end - anchor.size {
      has_copy(tokens, anchor, start)
    }

  spec has_rare_code = any start: Int { has_rare_copy(corpus, anchor, tokens, start) }
  claim if has_rare_code or not needs_bonus { has_witnesses(corpus, anchor, tokens) }

  prove every grounds: Grounds {
    if rests_on(corpus, anchor, reading, grounds) and (has_rare_code or not needs_bonus) {
      has_witnesses(corpus, anchor, tokens)
    }
  } by {
    points_need_votes(grounds.votes)
    prove every vote in grounds.votes {
      if vote.weight > 0 {
        0 <= vote.mark < anchor.marks.size and is_witness(corpus, anchor, tokens, vote.mark)
      }
    }
  }
}

pub proof fn weighing_adds_no_witness(corpus: Corpus, anchor: Anchor, alone: Alone) {
  spec weighed = anchor.weighed(alone)
  claim every source in corpus.sources {
    if has_witnesses(corpus, weighed, source.tokens) {
      has_witnesses(corpus, anchor, source.tokens)
    }
  }

  prove every source in corpus.sources {
    every k: Int {
      if is_witness(corpus, weighed, source.tokens, k) {
        is_witness(corpus, anchor, source.tokens, k)
      }
    }
  }
}

pub proof fn intact_means_copy(corpus: Corpus, anchor: Anchor, reading: Reading) {
  require is_earned(corpus, anchor, reading), 0 <= reading.file < corpus.sources.size

  claim reading.is_intact == is_just_copy(corpus.sources[reading.file].tokens, anchor, reading.span)
}

proof fn points_need_votes(votes: [Vote]) {
  claim if points(votes) > 0 {
    any i in 0..votes.size { votes[i].weight > 0 }
  }

  claim if points(votes) > 6 {
    any j in 0..votes.size {
      votes[j].weight > 0 and any i in 0..j { votes[i].weight > 0 }
    }
  }

  claim if points(votes) > 12 {
    any k in 0..votes.size {
      votes[k].weight > 0 and any j in 0..k {
        votes[j].weight > 0 and any i in 0..j { votes[i].weight > 0 }
      }
    }
  }

  if votes.size > 0 { points_need_votes(votes[..votes.size - 1]) }
}
