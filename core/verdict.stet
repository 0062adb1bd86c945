// Decides what the votes for some places amount to.
import ./tokens { Span }

// It takes more than two unique fingerprints to place a comment.
pub const min_support = 14

// A place has to lead every other by as much as one unique fingerprint.
pub const min_lead = 6

pub type Support = Int where 0 <= it <= 255

// A place where the commented code may be.
pub data Candidate {
  file: Int,
  span: Span,
  support: Support,

  // Whether it has exactly the tokens that were commented on.
  is_intact: Bool,

  // Whether the evidence is for this code itself, or comes from both sides of it. Votes from just
  // one side would also be there if the code had been deleted.
  is_pinned: Bool,
}

pub type Verdict = winner(Candidate) | undecided(List<Candidate>) | nothing

pub fn decide(candidates: [Candidate]) -> Verdict {
  // Weak evidence never wins.
  claim if result is :winner(chosen) { chosen.is_pinned and chosen.support >= 14 }

  // The winner is a candidate, and no other has as much support, or nearly as much.
  claim if result is :winner(chosen) {
    any i in 0..candidates.size { candidates[i] == chosen and leads(candidates, i) }
  }

  // Strong evidence with a clear lead always wins.
  claim every i, candidate in candidates {
    if candidate.is_pinned and candidate.support >= 14 and leads(candidates, i) {
      result == :winner(candidate)
    }
  }

  // Short of a winner, every candidate with strong evidence is reported.
  claim every candidate in candidates {
    if candidate.is_pinned and candidate.support >= 14 {
      result is :winner(_) or (result is :undecided(listed) and listed.has(candidate))
    }
  }

  first = candidates.find_max_by(candidate => candidate.support) else return :nothing
  best = candidates[first]
  var has_rival = false
  for i, other in candidates {
    if i != first and is_close(other, best) { has_rival = true }
  }

  if is_strong(best) and not has_rival { return :winner(best) }
  if not candidates.any(is_strong) { return :nothing }
  :undecided(candidates.filter(other => is_strong(other) or is_close(other, best)))
}

fn is_strong(candidate: Candidate) -> Bool {
  candidate.is_pinned and candidate.support >= min_support
}

fn is_close(other: Candidate, best: Candidate) -> Bool { other.support + min_lead > best.support }

spec fn leads(candidates: [Candidate], leader: Int) -> Bool {
  every i, other in candidates {
    i == leader or other.support + 6 <= candidates[leader].support
  }
}
