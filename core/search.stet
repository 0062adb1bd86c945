// Looks for an anchor's code in a revision.
import ./anchor { Anchor }
import ./corpus { Corpus }
import ./source { Place }
import ./tokens { RunHasher, Span }
import ./verdict { Candidate }
import ./votes { Vote, collect_votes, proposals, voters_for }

// Finding the very same tokens adds support: one for each if they're distinctive, up to a limit.
const max_intact_bonus = 12

// Returns the anchor's place if nothing but whitespace has changed in its file. That needs no vote,
// so it works even for code that has twins, or is too short to have a fingerprint.
pub fn find_at_home(corpus: Corpus, anchor: Anchor) -> Place? {
  source = corpus.sources[try corpus.find_identity(anchor.home)]
  span = Span { start: anchor.start, end: Int(anchor.start) + anchor.size }

  // These only fail if the anchor was damaged, or two files have the same hash.
  if span.end > source.tokens.count() { return none }
  if RunHasher(anchor.size).hash(source.tokens, span.start) != anchor.digest { return none }
  source.place(span)
}

// Returns the places that have any support, with the best first.
pub fn find_candidates(corpus: Corpus, anchor: Anchor) -> List<Candidate> {
  voters = voters_for(corpus, anchor)
  hasher = RunHasher(anchor.size)
  var found = List<Candidate>(), votes = List<Vote>()
  for proposal in proposals(corpus, voters) {
    tokens = corpus.sources[proposal.file].tokens
    if hasher.find_near(tokens, anchor.digest, proposal.start, 0).is_empty() { continue }
    collect_votes(corpus, voters, anchor.size, proposal, edit votes)
    bonus = if anchor.is_distinctive { min(Int(anchor.size), max_intact_bonus) } else { 0 }
    found.push(Candidate {
      file: proposal.file,
      span: Span { start: proposal.start, end: proposal.start + anchor.size },
      support: votes.sum(vote => Int(vote.worth())) + bonus,
      is_pinned: anchor.is_distinctive or is_pinned(votes),
    })
  }

  found.sorted_by(candidate => -candidate.support)
}

fn is_pinned(votes: [Vote]) -> Bool {
  votes.any(vote => vote.side is :inside and vote.weight > 0)
    or (votes.any(vote => vote.side is :before) and votes.any(vote => vote.side is :after))
}
