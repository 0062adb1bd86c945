// Files as lists of lines, which the benchmark and the tests edit in memory.
import anchors { File, Index }
import io

pub data Document { path: Text, lines: List<Text> }

pub fn Document.content(self) -> Text { @lines.join("\n") }

// Returns how many bytes come before a line, which counts from 0.
pub fn Document.offset_of(self, line: Int) -> Int { @lines[..line].sum(above => above.size + 1) }

pub fn read_documents(folder: Path, suffix: Str) -> List<Document> {
  var documents = List<Document>()
  for entry in io.walk(folder, _ => true) {
    if not entry.name.ends_with(suffix) or entry.stat.kind is not :file { continue }
    documents.push(Document {
      path: entry.name,
      lines: io.read(entry.path).utf8_lossy().lines().map(line => copy line),
    })
  }

  documents
}

pub fn index_documents(documents: [Document]) -> Index { timed_index(documents).0 }

// The time leaves out joining the lines.
pub fn timed_index(documents: [Document]) -> (Index, Duration) {
  contents = documents.map(document => document.content())
  files =
    List.filled_by(documents.size, i => File { path: documents[i].path, content: contents[i] })
  start = Clock.monotonic()
  index = Index(files)
  (index, Clock.monotonic() - start)
}
