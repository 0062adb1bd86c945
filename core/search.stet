// Looks for an anchor's code in a revision.
import ./anchor { Anchor }
import ./corpus { Corpus }
import ./source { Place }
import ./tokens { RunHasher, Span }

// Returns the anchor's place if nothing but whitespace has changed in its file. That needs no vote,
// so it works even for code that has twins, or is too short to have a fingerprint.
pub fn find_at_home(corpus: Corpus, anchor: Anchor) -> Place? {
  source = corpus.sources[try corpus.find_identity(anchor.home)]
  span = Span { start: anchor.start, end: Int(anchor.start) + anchor.size }

  // These only fail if the anchor was damaged, or two files have the same hash.
  if span.end > source.tokens.count() { return none }
  if RunHasher(anchor.size).hash(source.tokens, span.start) != anchor.digest { return none }
  source.place(span)
}
