// Comments on random lines of many files, edits those files in memory in one way at a time, and
// checks where each comment ends up. The benchmark and the tests of accuracy share this.
import anchors { Anchor, File, Index, Outcome }
import io
import random
import ./edits { Document, Edit, Lines, apply }

const max_comments = 5000

pub type Way = following | plain

// What became of the comments, in percent, and how long it took to locate them.
pub data Rates { right: F64, wrong: F64, ambiguous: F64, gone: F64, elapsed: Duration }

pub data BothRates { following: Rates, plain: Rates }

pub fn BothRates.of(self, way: Way) -> Rates {
  if way is :plain { @plain } else { @following }
}

pub type Trial {
  documents: List<Document>,
  comments: List<Lines>,
  pub readonly made: List<Anchor>,
  pub readonly index_time: Duration,
  pub readonly anchor_time: Duration,
  rng: random.Rng,
}

pub fn read_documents(folder: Path, suffix: Str) -> List<Document> {
  var documents = List<Document>()
  for entry in io.walk(folder, _ => true) {
    if not entry.name.ends_with(suffix) or entry.stat.kind is not :file { continue }
    documents.push(Document {
      path: entry.name,
      lines: io.read(entry.path).utf8_lossy().lines().map(line => copy line),
    })
  }

  documents
}

// Makes comments that each have `line_count` lines.
pub fn Trial.new(take documents: List<Document>, line_count: Int) -> Trial {
  var rng = random.new(1)
  comments = choose_comments(documents, line_count, edit rng)
  (index, index_time) = timed_index(documents)
  start = Clock.monotonic()
  made =
    comments.map(lines => index.anchor(documents[lines.document].path, lines.start + 1, lines.end))
  Trial { documents, comments, made, index_time, anchor_time: Clock.monotonic() - start, rng }
}

fn timed_index(documents: [Document]) -> (Index, Duration) {
  contents = documents.map(document => document.lines.join("\n"))
  files =
    List.filled_by(documents.size, i => File { path: documents[i].path, content: contents[i] })
  start = Clock.monotonic()
  index = Index(files)
  (index, Clock.monotonic() - start)
}

// Each file gets at most one comment, so that one comment's edit doesn't disturb another.
fn choose_comments(documents: [Document], line_count: Int, edit rng: random.Rng) -> List<Lines> {
  var comments = List<Lines>()
  for i, document in documents {
    if document.lines.size < line_count { continue }
    start = rng.below(document.lines.size - line_count + 1)
    end = start + line_count
    if document.lines[start].is_blank() or document.lines[end - 1].is_blank() { continue }
    comments.push(Lines { document: i, start, end })
  }

  rng.sample(comments, min(comments.size, max_comments))
}

// Makes an edit, and looks for the comments in both ways.
pub fn Trial.measure(edit self, kind: Edit) -> BothRates {
  var edited = copy @documents
  expected = @comments.map(comment => apply(kind, edit edited, comment, edit @rng))
  (index, _) = timed_index(edited)
  BothRates {
    following: rates_of(edited, expected, i => {
      path = edited[@comments[i].document].path
      index.follow(@made[i], path, path)
    }),
    plain: rates_of(edited, expected, i => index.locate(@made[i])),
  }
}

fn rates_of(edited: [Document], expected: [Lines?], outcome_of: fn(Int) -> Outcome) -> Rates {
  start = Clock.monotonic()
  outcomes = List.filled_by(expected.size, i => outcome_of(i))
  elapsed = Clock.monotonic() - start

  var right = 0, wrong = 0, ambiguous = 0, gone = 0
  for i, outcome in outcomes {
    match outcome {
      :placed(place) | :changed(place) => {
        is_right = expected[i] is some(lines)
          and place.path == edited[lines.document].path
          and place.first_line <= lines.end
          and lines.start < place.last_line
        if is_right { right += 1 } else { wrong += 1 }
      }
      :ambiguous(_) => ambiguous += 1
      :gone => gone += 1
    }
  }

  Rates {
    right: percent(right, outcomes.size),
    wrong: percent(wrong, outcomes.size),
    ambiguous: percent(ambiguous, outcomes.size),
    gone: percent(gone, outcomes.size),
    elapsed,
  }
}

fn percent(count: Int, total: Int) -> F64 { 100.0 * F64(count) / F64(total) }

// The worst rates that are acceptable for one kind of edit, in percent. If the edit deletes the
// code, "gone" counts as right, and otherwise as lost.
pub data Limits {
  least_right: F64,
  most_wrong: F64,
  most_lost: F64,

  // How many points more often than the plain way it may be wrong.
  most_extra_wrong: F64 = 0.3,
}

// Returns a line for each kind of edit and each way whose rates are beyond their limits.
pub fn Trial.shortfalls(
  edit self,
  plain_limits: fn(Edit) -> Limits,
  following_limits: fn(Edit) -> Limits,
) -> List<Text> {
  var found = List<Text>()
  for kind in Edit.all {
    both = @measure(kind)
    for way in Way.all {
      limits = if way is :plain { plain_limits(kind) } else { following_limits(kind) }
      rates = both.of(way)
      (right, lost) = if kind is :delete_lines | :delete_block {
        (rates.gone, 0.0)
      } else {
        (rates.right, rates.gone)
      }

      if not (right >= limits.least_right
          and rates.wrong <= min(limits.most_wrong, both.plain.wrong + limits.most_extra_wrong)
          and lost <= limits.most_lost) {
        shown = [right, rates.wrong, lost].map(rate => rate.to_fixed(2))
        found.push(
          "{kind.name}, {way.name}: {shown[0]}% right, {shown[1]}% wrong, {shown[2]}% lost"
        )
      }
    }
  }

  found
}
