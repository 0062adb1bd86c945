// Why an anchor is found in a file that has the path and the tokens of its own.
part of home

pub proof fn finds_home(
  revision: Revision,
  files: [File],
  now: File,
  origin: Source,
  anchor: Anchor,
) {
  require revision.is_made_of(files), files.has(now)
  require every other in files {
    if identity_of(other) == identity_of(now) { other == now }
  }

  require origin.path == now.path,
    origin.tokens.stand_for(tokens_of(now.content)),
    is_home(anchor, origin)

  claim find_at_home(revision, anchor) is some(place) and any source in revision.sources {
    is_source_of(source, now) and is_home(anchor, source) and place == source.place(span_of(anchor))
  }

  prove anchor.home == identity_of(now)
  prove every source in revision.sources {
    if identity(source) == anchor.home { is_source_of(source, now) }
  }
}
