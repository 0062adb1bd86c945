// Says which places a winner has to beat: all that any proposal suggests, before any is pruned or
// merged. Only claims use it.
part of search

// Whether the vote on a proposal suggests a candidate, however hopeless that is.
spec fn suggests(
  corpus: Corpus,
  anchor: Anchor,
  voters: [Voter],
  proposal: Proposal,
  candidate: Candidate,
) -> Bool {
  opaque
  0 <= proposal.file < corpus.sources.size
    and is_electorate(corpus, anchor, voters)
    and collect_votes(corpus, anchor, voters, proposal) returns _
    and if collect_votes(corpus, anchor, voters, proposal) returns votes {
      votes.size > 0
        and readings(corpus, anchor, proposal, votes) returns _
        and readings(corpus, anchor, proposal, votes).has(candidate)
    }
}

spec fn is_suggested(corpus: Corpus, anchor: Anchor, candidate: Candidate) -> Bool {
  opaque
  corpus.sources.size > 0
    and voters_for(corpus, anchor) returns _
    and if voters_for(corpus, anchor) returns voters {
      proposals(corpus, voters) returns _ and any proposal in proposals(corpus, voters) {
        suggests(corpus, anchor, voters, proposal, candidate)
      }
    }
}

// Whether the votes say at least as strongly that the code was deleted from there. That's never so
// for intact code.
spec fn is_overruled_by(gap: Candidate, candidate: Candidate) -> Bool {
  is_gap(gap)
    and not candidate.is_intact()
    and gap.file == candidate.file
    and candidate.span.start <= gap.span.start <= candidate.span.end
    and gap.undiluted_support >= candidate.undiluted_support
}

pub spec fn is_in_the_running(corpus: Corpus, anchor: Anchor, candidate: Candidate) -> Bool {
  opaque
  is_suggested(corpus, anchor, candidate) and not is_gap(candidate) and every gap: Candidate {
    not (is_suggested(corpus, anchor, gap) and is_overruled_by(gap, candidate))
  }
}

// Two intact copies are two places even if they overlap.
pub spec fn is_one_place(a: Candidate, b: Candidate) -> Bool {
  a.file == b.file
    and a.span.start < b.span.end
    and b.span.start < a.span.end
    and (a.span == b.span or not a.is_intact() or not b.is_intact())
}

// Whether it couldn't come within 6 points of any winner, or be listed in its own right.
spec fn is_negligible(candidate: Candidate) -> Bool {
  candidate.support <= 8 and candidate.undiluted_support < 14 and not candidate.is_familiar
}

// Whether one of the kept candidates is at its place, and is as good.
pub spec fn is_represented(kept: [Candidate], candidate: Candidate) -> Bool {
  any one in kept {
    is_one_place(one, candidate)
      and one.support >= candidate.support
      and one.undiluted_support >= candidate.undiluted_support
  }
}

spec fn is_gap(candidate: Candidate) -> Bool { candidate.span.start == candidate.span.end }
