// Makes edits in the Go standard library that leave code which looks like the commented code.
import anchors { Anchor, Index, Outcome, Place }
import /support/documents { Document, index_documents }
import /support/go { library_or_skip }
import /support/ways { describe, in_first_format, in_second_format }

// These count from 1, and include the last.
data Lines { first: Int, last: Int }

fn lines(first: Int, last: Int) -> Lines { Lines { first, last } }

fn main() {
  // The line numbers are this release's.
  library = library_or_skip("go1.26.8") else return

  // A deleted line's comment doesn't go to a similar line that's left.
  delete(file(library, "container/list/list.go"), comment_line: 109, deleted: lines(109, 110))
  delete(file(library, "slices/iter.go"), comment_line: 88, deleted: lines(81, 90))
  delete(file(library, "crypto/des/block.go"), comment_line: 64, deleted: lines(64, 64))

  // A selected word that's renamed or wrapped keeps its comment.
  surround(
    file(library, "runtime/unsafe.go"),
    comment_line: 102,
    word: "len",
    left: "",
    right: "gth",
  )
  surround(
    file(library, "cmd/compile/internal/ssa/rewriteCond_test.go"),
    comment_line: 190,
    word: "x64",
    left: "uint64(",
    right: ")",
  )

  // A comment doesn't stay behind when its code moves.
  move_down(
    file(library, "syscall/net_js.go"),
    comment_line: 18,
    moved: lines(17, 20),
    below_line: 24,
  )
  move_out(file(library, "runtime/cgocheck.go"), comment_line: 113, moved: lines(105, 121))
  move_out(file(library, "maps/maps.go"), comment_line: 34, moved: lines(26, 42))

  // A copyright notice is only boilerplate among the other files.
  path = "runtime/debuglog_on.go"
  others = library.filter(other => other.path != path)
  move_out(file(library, path), comment_line: 1, moved: lines(1, 9), others: others)

  // An edited copy doesn't take the comment from its original.
  copy_below(file(library, "hash/fnv/fnv.go"), comment_line: 53, copied: lines(51, 54), edits: [
    ("New", "NewOther"),
    ("&s", "&t"),
  ])
  copy_below(
    file(library, "image/png/writer_test.go"),
    comment_line: 287,
    copied: lines(281, 289),
    edits: [("EncodeGray", "SubEncodeGray"), (", img", ", sub")],
  )

  check_edited_copy_in_each_format(file(library, "hash/fnv/fnv.go"))
  check_swapped_brace_in_each_format(file(library, "flag/example_func_test.go"))
}

// The original is as far from the top as it was, and any format can tell that.
fn check_edited_copy_in_each_format(document: Document) {
  anchor = on_line(document, 53)
  edited = with_edited_copy(document, lines(51, 54), [("New32a", "NewOther32a"), ("&s", "&t")])
  for saved in [anchor, in_first_format(anchor), in_second_format(anchor)] {
    check_exactly(saved, edited, "ambiguous {edited.path}:58 {edited.path}:53")
  }
}

// The older formats get this wrong, as README.md warns.
fn check_swapped_brace_in_each_format(document: Document) {
  anchor = on_line(document, 23)
  edited = with_moved_down(document, lines(22, 22), below_line: 23)
  check_exactly(anchor, edited, "ambiguous {edited.path}:22 {edited.path}:24-29 {edited.path}:23")
  for saved in [in_first_format(anchor), in_second_format(anchor)] {
    check_exactly(saved, edited, "changed {edited.path}:24-29")
  }
}

fn file(library: [Document], path: Str) -> Document {
  library.first_where(document => document.path == path) else panic("the library has no {path}")
}

fn on_line(document: Document, line: Int) -> Anchor {
  index_documents([document]).anchor(document.path, line, line)
}

fn text_of(document: Document, range: Lines) -> List<Text> {
  document.lines[range.first - 1..range.last]
}

fn without(document: Document, range: Lines) -> Document {
  Document { ..document, lines: document.lines[..range.first - 1] + document.lines[range.last..] }
}

fn with_moved_down(document: Document, moved: Lines, below_line: Int) -> Document {
  var edited = copy document
  edited.lines.replace_range(below_line, below_line, text_of(document, moved))
  without(edited, moved)
}

// Adds a blank line and a copy of some lines below them, with some text replaced.
fn with_edited_copy(document: Document, copied: Lines, edits: [(Str, Str)]) -> Document {
  var text = text_of(document, copied).join("\n"), edited = copy document
  for (from, to) in edits { text = text.replace(from, to) }
  edited.lines.insert(copied.last, "\n{text}")
  edited
}

fn delete(document: Document, comment_line: Int, deleted: Lines) {
  after = index_documents([without(document, deleted)])
  check(document.path, on_line(document, comment_line), after, outcome => {
    outcome is :ambiguous(_) | :gone
  })
}

fn move_down(document: Document, comment_line: Int, moved: Lines, below_line: Int) {
  after = index_documents([with_moved_down(document, moved, below_line)])
  check(document.path, on_line(document, comment_line), after, outcome => {
    reaches(outcome, place => place.first_line == comment_line + below_line - moved.last)
  })
}

// Moves some lines to a new file.
fn move_out(document: Document, comment_line: Int, moved: Lines, others: [Document] = []) {
  anchor = index_documents(others + [document]).anchor(document.path, comment_line, comment_line)
  new_file = Document { path: "b", lines: text_of(document, moved) }
  after = index_documents(others + [without(document, moved), new_file])
  check(document.path, anchor, after, outcome => {
    reaches(outcome, place => "{place}" == "b:{comment_line - moved.first + 1}")
  })
}

fn copy_below(document: Document, comment_line: Int, copied: Lines, edits: [(Str, Str)]) {
  after = index_documents([with_edited_copy(document, copied, edits)])
  check(document.path, on_line(document, comment_line), after, outcome => {
    outcome is not :changed(_) and reaches(outcome, place => place.first_line == comment_line)
  })
}

// Selects a word, and adds text on each side of it.
fn surround(document: Document, comment_line: Int, word: Str, left: Str, right: Str) {
  row = comment_line - 1
  column = document.lines[row].find_bytes(word) else panic("the line has no {word}")
  start = document.offset_of(row) + column
  anchor = index_documents([document]).anchor_bytes(document.path, start, start + word.size)
  var edited = copy document
  edited.lines[row].insert(column + word.size, right)
  edited.lines[row].insert(column, left)
  check(document.path, anchor, index_documents([edited]), outcome => {
    reaches(outcome, place => place.start <= start + left.size < place.end)
  })
}

// Whether the right place is picked or offered.
fn reaches(outcome: Outcome, is_right: fn(Place) -> Bool) -> Bool {
  match outcome {
    :placed(place) | :changed(place) => is_right(place)
    :ambiguous(places) => places.any(place => is_right(place))
    :gone => false
  }
}

fn check(path: Str, anchor: Anchor, after: Index, is_right: fn(Outcome) -> Bool) {
  if not is_right(after.locate(anchor)) { panic("the comment in {path} went wrong") }
  if not is_right(after.follow(anchor, path, path)) {
    panic("the comment in {path} went wrong when it was followed")
  }
}

fn check_exactly(anchor: Anchor, edited: Document, expected: Str) {
  check(edited.path, anchor, index_documents([edited]), outcome => describe(outcome) == expected)
}
