// Makes edits in the Go standard library that leave code which looks like the commented code.
import anchors { Anchor, Index, Outcome, Place }
import /support/documents { Document, index_documents }
import ../support/go { library_or_skip }

fn main() {
  // The line numbers are this release's.
  library = library_or_skip("go1.26.8") else return
  delete(file(library, "container/list/list.go"), 109, 109, 110)
  delete(file(library, "slices/iter.go"), 88, 81, 90)
  delete(file(library, "crypto/des/block.go"), 64, 64, 64)
  surround(file(library, "runtime/unsafe.go"), 102, "len", "", "gth")
  surround(
    file(library, "cmd/compile/internal/ssa/rewriteCond_test.go"),
    190,
    "x64",
    "uint64(",
    ")",
  )
  swap_blocks(file(library, "syscall/net_js.go"), 18, 17, 21, 24)
  move(file(library, "runtime/cgocheck.go"), 113, 105, 121)
  move(file(library, "maps/maps.go"), 34, 26, 42)
  copy_below(file(library, "hash/fnv/fnv.go"), 53, 51, 54, [("New", "NewOther"), ("&s", "&t")])
  copy_below(file(library, "image/png/writer_test.go"), 287, 281, 289, [
    ("EncodeGray", "SubEncodeGray"),
    (", img", ", sub"),
  ])

  // A copyright notice is only boilerplate among the other files.
  path = "runtime/debuglog_on.go"
  move(file(library, path), 1, 1, 9, library.filter(other => other.path != path))
}

fn file(library: [Document], path: Str) -> Document {
  library.first_where(document => document.path == path) else panic("the library has no {path}")
}

fn on_line(document: Document, line: Int) -> Anchor {
  index_documents([document]).anchor(document.path, line, line)
}

fn without(document: Document, first: Int, last: Int) -> Document {
  Document { ..document, lines: document.lines[..first - 1] + document.lines[last..] }
}

fn delete(document: Document, line: Int, first: Int, last: Int) {
  after = index_documents([without(document, first, last)])
  check(document.path, on_line(document, line), after, outcome => outcome is :ambiguous(_) | :gone)
}

// Swaps the lines from `first` with those from `second` to `last`. The comment is on the former.
fn swap_blocks(document: Document, line: Int, first: Int, second: Int, last: Int) {
  var edited = copy document
  edited.lines.replace_range(
    first - 1,
    last,
    document.lines[second - 1..last] + document.lines[first - 1..second - 1],
  )
  check(document.path, on_line(document, line), index_documents([edited]), outcome => {
    reaches(outcome, place => place.first_line == line + last - second + 1)
  })
}

// Moves some lines to a new file.
fn move(document: Document, line: Int, first: Int, last: Int, others: [Document] = []) {
  anchor = index_documents(others + [document]).anchor(document.path, line, line)
  moved = Document { path: "b", lines: document.lines[first - 1..last] }
  check(
    document.path,
    anchor,
    index_documents(others + [without(document, first, last), moved]),
    outcome => {
      reaches(outcome, place => "{place}" == "b:{line - first + 1}")
    },
  )
}

// Adds a blank line and a copy of some lines, with some text replaced.
fn copy_below(document: Document, line: Int, first: Int, last: Int, edits: [(Str, Str)]) {
  var copied = document.lines[first - 1..last].join("\n"), edited = copy document
  for (from, to) in edits { copied = copied.replace(from, to) }
  edited.lines.insert(last, "\n{copied}")
  check(document.path, on_line(document, line), index_documents([edited]), outcome => {
    outcome is not :changed(_) and reaches(outcome, place => place.first_line == line)
  })
}

// Selects a word, and adds text on each side of it.
fn surround(document: Document, line: Int, word: Str, left: Str, right: Str) {
  column = document.lines[line - 1].find_bytes(word) else panic("the line has no {word}")
  start = document.offset_of(line - 1) + column
  anchor = index_documents([document]).anchor_bytes(document.path, start, start + word.size)
  var edited = copy document
  edited.lines[line - 1].insert(column + word.size, right)
  edited.lines[line - 1].insert(column, left)
  check(document.path, anchor, index_documents([edited]), outcome => {
    reaches(outcome, place => place.start <= start + left.size < place.end)
  })
}

// Whether the right place is picked or offered.
fn reaches(outcome: Outcome, is_right: fn(Place) -> Bool) -> Bool {
  match outcome {
    :placed(place) | :changed(place) => is_right(place)
    :ambiguous(places) => places.any(place => is_right(place))
    :gone => false
  }
}

fn check(path: Str, anchor: Anchor, after: Index, is_right: fn(Outcome) -> Bool) {
  if not is_right(after.locate(anchor)) { panic("the comment in {path} went wrong") }
  if not is_right(after.follow(anchor, path, path)) {
    panic("the comment in {path} went wrong when it was followed")
  }
}
