// Decides what the votes for some places amount to.
import ./tokens { Span }

// It takes three unique fingerprints to place a comment, or one and an intact line of eight tokens.
pub const min_support = 14

// The most that finding the commented tokens intact can add to a place's votes.
pub const max_copy_bonus = 12

// A place has to lead every other by as much as one unique fingerprint.
pub const min_lead = 6

pub type Support = Int where 0 <= it <= 255

pub type Kind =
  | intact   // The vote found exactly the tokens that were commented on.
  | changed  // The vote found other tokens, and their edges are an estimate.
  | offered  // It was added after the vote, and may have any tokens. It's listed, and never wins.

// A place where the commented code may be.
pub data Candidate {
  file: Int,
  span: Span,
  kind: Kind,
  support: Support,

  // What its support would be if no fingerprint had become more common since the anchor was made,
  // or 0 if it wouldn't be pinned even then. Copies of the code dilute each other's support, and
  // this tells them from stray votes. It can make a comment ambiguous, but can't place it.
  undiluted_support: Support,

  // Whether it's intact and has most of the marks too, however little they weigh. That can't place
  // a comment, but it does mean that the code isn't gone.
  is_familiar: Bool,

  // Whether the evidence is for this code itself, or comes from both sides of it. Votes from just
  // one side would also be there if the code had been deleted.
  is_pinned: Bool,
}

pub fn Candidate.is_intact(self) -> Bool { @kind is :intact }

pub fn Candidate.is_changed(self) -> Bool { @kind is :changed }

// Lists are sorted by this. Where support is equal, what the vote found changed comes last, so it's
// behind an offer even if that's changed code too.
pub fn Candidate.rank(self) -> (Int, Bool) { (-@support, @is_changed()) }

pub type Verdict = winner(Candidate) | undecided(List<Candidate>) | nothing

// A table of equal rows can give a very long list, so this doesn't copy it.
pub fn Verdict.places(take self) -> List<Candidate> {
  match take self {
    :winner(found) => [found]
    :undecided(listed) => listed
    :nothing => []
  }
}

// `lookalike` is the support that some other place had even before the code was touched.
pub fn decide(candidates: [Candidate], lookalike: Support) -> Verdict {
  claim never panics
  claim if result is :undecided(listed) {
    listed.size > 0 and every one in listed { candidates.has(one) }
  }

  // Weak evidence never wins.
  claim if result is :winner(chosen) { has_strong_evidence(chosen) }

  // A place that's no better than the old look-alike never wins, since it may be that look-alike.
  claim if result is :winner(chosen) { chosen.support > lookalike }

  // The winner is a candidate, and no other has as much support, or nearly as much.
  claim if result is :winner(chosen) {
    any i in 0..candidates.size { candidates[i] == chosen and leads(candidates, i) }
  }

  // Nobody is given one of two places that have the same support.
  claim if result is :winner(chosen) {
    every i, a in candidates {
      every j, b in candidates {
        i == j or a.support != b.support or a.support < chosen.support
      }
    }
  }

  // Strong evidence with a clear lead always wins.
  claim every i, candidate in candidates {
    if has_strong_evidence(candidate) and candidate.support > lookalike and leads(candidates, i) {
      result == :winner(candidate)
    }
  }

  // Short of a winner, a strong candidate is always reported if it's intact, or has a strong rival.
  claim every i, candidate in candidates {
    if has_strong_evidence(candidate)
        and (candidate.is_intact() or has_strong_rival(candidates, i)) {
      result is :winner(_) or (result is :undecided(listed) and listed.has(candidate))
    }
  }

  // Two places that would be strong but for each other are both reported, unless something wins.
  claim every i, a in candidates {
    every j, b in candidates {
      if i != j and a.undiluted_support >= 14 and b.undiluted_support >= 14 {
        result is :winner(_) or (result is :undecided(listed) and listed.has(a))
      }
    }
  }

  first = candidates.find_max_by(candidate => candidate.support) else return :nothing
  best = candidates[first]

  // Only the best candidate can have a lead.
  prove every i in 0..candidates.size {
    if leads(candidates, i) { i == first }
  }

  if is_strong(best) and best.support > lookalike and has_clear_lead(candidates, first) {
    return :winner(best)
  }

  has_contest = candidates.any(is_contender)
  listed = candidates.filter(
    other => is_contender(other) or other.is_familiar or (has_contest and is_close(other, best))
  )

  // Alone, changed code is taken to be the look-alike, and code that isn't pinned to be a neighbor.
  if listed.size > 1 or listed.any(only => only.is_intact() and only.is_pinned) {
    :undecided(listed)
  } else {
    :nothing
  }
}

fn has_clear_lead(candidates: [Candidate], leader: Size) -> Bool {
  require leader < candidates.size

  claim result == leads(candidates, leader)

  for i, other in candidates {
    if i != leader and is_close(other, candidates[leader]) { return false }
  }

  true
}

fn is_strong(candidate: Candidate) -> Bool {
  candidate.is_pinned and candidate.support >= min_support
}

// Whether it's strong, or would be if the code hadn't been copied.
fn is_contender(candidate: Candidate) -> Bool {
  is_strong(candidate) or candidate.undiluted_support >= min_support
}

fn is_close(other: Candidate, best: Candidate) -> Bool { other.support + min_lead > best.support }

spec fn leads(candidates: [Candidate], leader: Int) -> Bool {
  every i, other in candidates {
    i == leader or other.support + 6 <= candidates[leader].support
  }
}

spec fn has_strong_evidence(candidate: Candidate) -> Bool {
  candidate.is_pinned and candidate.support >= 14
}

spec fn has_strong_rival(candidates: [Candidate], own: Int) -> Bool {
  any i in 0..candidates.size { i != own and has_strong_evidence(candidates[i]) }
}
