// Finds a comment in a file where nothing but whitespace has changed. That needs no vote, so it
// works even for code that has twins, or is too short to have a fingerprint.
part proofs/home

import ./anchor { Anchor, is_home, span_of, was_made_in }
import ./copies { is_copy_at }
import ./model { tokens_of }
import ./revision { File, Revision, identity, identity_at, identity_of, is_source_of }
import ./source { Place, Source }

// Returns the anchor's place if the file has the tokens that it had at its old path.
pub fn find_unchanged(source: Source, anchor: Anchor, old_path: Str) -> Place? {
  claim never panics
  claim (result is not none) == was_made_in(anchor, old_path, source.tokens)
  claim if result is some(place) { place == source.place(span_of(anchor)) }

  if identity_at(old_path, source.tokens) != anchor.home { return none }

  // This only fails if the anchor was damaged, or two files have the same hash.
  if not is_copy_at(source.tokens, anchor, anchor.start) { return none }
  source.place(anchor.span_at(anchor.start))
}

// Returns the anchor's place if some file has both the path and the tokens of its own.
pub fn find_at_home(revision: Revision, anchor: Anchor) -> Place? {
  claim if result is some(place) {
    any source in revision.sources {
      is_home(anchor, source) and place == source.place(span_of(anchor))
    }
  }

  claim if result is none {
    (every source in revision.sources { identity(source) != anchor.home })
      or any source in revision.sources {
        identity(source) == anchor.home and not is_home(anchor, source)
      }
  }

  source = revision.sources[try revision.find_identity(anchor.home)]
  find_unchanged(source, anchor, source.path)
}
