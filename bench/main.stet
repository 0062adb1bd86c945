// Measures speed and accuracy on a folder of real code.
import /support/documents { read_documents }
import ./edits { Edit }
import ./trial { Trial }

fn main() -> u8 {
  [folder, suffix, height] = Env.args() else {
    Log.line("usage: bench FOLDER SUFFIX LINES_PER_COMMENT")
    return 2
  }

  line_count = height.to_int() else 0
  if line_count < 1 {
    Log.line("LINES_PER_COMMENT has to be a positive number")
    return 2
  }

  documents = read_documents("{folder}", suffix.text())
  megabytes = documents.sum(document => document.lines.sum(line => line.size + 1)) / 1_000_000
  file_count = documents.size
  var run = Trial(documents, line_count)
  if run.comment_count() == 0 {
    Log.line("found no file there that's long enough to comment on")
    return 1
  }

  Console.print("{file_count} files, {megabytes} MB, indexed in {run.index_time}")
  Console.print("{run.comment_count()} anchors made in {run.anchor_time}")
  Console.print("edit              way          right   wrong   ambig    gone offered  locating")
  for kind in Edit.all {
    if not run.can_measure(kind) { continue }
    for way, rates in run.measure(kind) {
      shares = [rates.right, rates.wrong, rates.ambiguous, rates.gone, rates.offered].map(
        rate => "{rate.to_fixed(2)}%".pad_start(8)
      )
      Console.print(
        "{kind.name.pad_end(18)}{way.name.pad_end(10)}{shares.join("")}  {rates.elapsed}"
      )
    }
  }

  0
}
