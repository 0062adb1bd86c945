// Why an anchor is found in a file that has the path and the tokens of its own.
part of search

pub proof fn finds_home(corpus: Corpus, files: [File], now: File, origin: Source, anchor: Anchor) {
  require corpus.is_made_of(files), files.has(now)
  require every other in files {
    if identity_of(other) == identity_of(now) { other == now }
  }

  require origin.path == now.path,
    origin.tokens.stand_for(tokens_of(now.content)),
    anchor.is_home(origin)

  claim find_at_home(corpus, anchor) is some(place) and any source in corpus.sources {
    is_source_of(source, now) and anchor.is_home(source) and place == source.place(anchor.span())
  }

  prove anchor.home == identity_of(now)
  prove every source in corpus.sources {
    if identity(source) == anchor.home { is_source_of(source, now) }
  } by {
    identifies_its_file(source, files)
  }

  prove every source in corpus.sources {
    if is_source_of(source, now) { anchor.is_home(source) }
  } by {
    if is_source_of(source, now) {
      same_tokens_same_home(origin, source, tokens_of(now.content), anchor)
    }
  }

  prove any source in corpus.sources { identity(source) == anchor.home }
  prove find_at_home(corpus, anchor) is not none
}

proof fn identifies_its_file(source: Source, files: [File]) {
  claim every file in files {
    if is_source_of(source, file) { identity(source) == identity_of(file) }
  }
}

proof fn same_tokens_same_home(a: Source, b: Source, words: [List<u8>], anchor: Anchor) {
  require a.path == b.path, a.tokens.stand_for(words), b.tokens.stand_for(words)

  claim if anchor.is_home(a) { anchor.is_home(b) }
}
