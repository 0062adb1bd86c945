// Makes an anchor.
import ./anchor { Anchor }
import ./corpus { Corpus, identity }
import ./tokens { RunHasher, Span }

pub fn make_anchor(corpus: Corpus, file: Int, span: Span) -> Anchor {
  source = corpus.sources[file]
  Anchor {
    home: identity(source),
    start: u32(span.start),
    size: u32(span.size()),
    digest: RunHasher(span.size()).hash(source.tokens, span.start),
  }
}
