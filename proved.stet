// Rules about several of the package's calls together. Its users can't import this file.
import ./anchors { Anchor, File, Index }
import ./core/anchor { is_home, span_of, was_made_in }
import ./core/home { finds_home }
import ./core/model { blanked, count_lines, edges, tokens_of }
import ./core/revision { identity_of, is_source_of }

// Files that are accepted give the very same index in any order, and so the same anchors and
// outcomes. Files that are refused are refused for the same reason.
pub proof fn file_order_is_ignored(a: [File], b: [File]) {
  require is_permutation(a, b)

  claim if Index(a) returns index { identical(Index(b), index) }
  claim if Index(a) fails :too_large { Index(b) fails :too_large }

  revision.order_is_ignored(a, b)
}

// This holds for any anchor at all, including a damaged one.
pub proof fn ranges_are_within_their_files(
  files: [File],
  made: Anchor,
  old_path: Str,
  new_path: Str,
) {
  claim if Index(files) returns index {
    every place in index.locate(made).places() + index.follow(made, old_path, new_path).places() {
      any file in files {
        place.path == file.path
          and 0 <= place.start < place.end <= file.content.size
          and 1 <= place.first_line <= place.last_line <= count_lines(file.content)
      }
    }
  }
}

// If a file keeps its path and its tokens, its comments are placed on the same tokens as before,
// whatever has become of its whitespace and of the other files. Reindenting does keep the tokens,
// by `indentation_is_ignored`. The exception is another file with the same 64-bit hash.
pub proof fn comments_stay_on_their_tokens(before: [File], after: [File], now: File, made: Anchor) {
  require after.has(now)
  require every was in before {
    if was.path == now.path { tokens_of(was.content) == tokens_of(now.content) }
  }

  require every other in after {
    if identity_of(other) == identity_of(now) { other == now }
  }

  spec starts = edges(blanked(now.content), :start, now.content.size)
  spec ends = edges(blanked(now.content), :end, now.content.size + 1)
  claim if Index(before) returns reviewed
      and Index(after) returns revised
      and reviewed.is_origin(now.path, made) {
    revised.locate(made) is :placed(place)
      and place.path == now.path
      and starts.get(span_of(made).start) is some(start)
      and place.start == start
      and ends.get(span_of(made).end - 1) is some(end)
      and place.end == end
  }

  if Index(before) returns reviewed
      and Index(after) returns revised
      and reviewed.is_origin(now.path, made) {
    if reviewed.revision.sources.first_where(
      source => source.path == now.path and is_home(made, source)
    ) is some(origin) {
      prove origin.tokens.stand_for(tokens_of(now.content))
      finds_home(revised.revision, after, now, origin, made)
    }
  }
}

// If a comment's own file has the same tokens as before, it's followed to the same tokens, whatever
// has become of the file's path, its whitespace and the other files. There's no exception.
pub proof fn renaming_keeps_comments(
  before: [File],
  after: [File],
  old_path: Str,
  now: File,
  made: Anchor,
) {
  require after.has(now)
  require every was in before {
    if was.path == old_path { tokens_of(was.content) == tokens_of(now.content) }
  }

  spec starts = edges(blanked(now.content), :start, now.content.size)
  spec ends = edges(blanked(now.content), :end, now.content.size + 1)
  claim if Index(before) returns reviewed
      and Index(after) returns revised
      and reviewed.is_origin(old_path, made) {
    revised.follow(made, old_path, now.path) is :placed(place)
      and place.path == now.path
      and starts.get(span_of(made).start) is some(start)
      and place.start == start
      and ends.get(span_of(made).end - 1) is some(end)
      and place.end == end
  }

  if Index(before) returns reviewed
      and Index(after) returns revised
      and reviewed.is_origin(old_path, made) {
    if reviewed.revision.sources.first_where(
      source => source.path == old_path and is_home(made, source)
    ) is some(origin) {
      prove origin.tokens.stand_for(tokens_of(now.content))
      prove every source in revised.revision.sources {
        if is_source_of(source, now) { was_made_in(made, old_path, source.tokens) }
      }
    }
  }
}
