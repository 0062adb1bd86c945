// Comments on random lines of many files, edits those files in memory in one way at a time, and
// checks where each comment ends up. The benchmark and the tests of accuracy share this.
import anchors { Anchor, Index, Outcome, Place }
import random
import /support/documents { Document, index_documents, timed_index }
import /support/ways { Way, both_ways }
import ./edits { Edit, Spot, Subject, apply, choose, subject_of }
import ./limits { Limits, Pair }

const max_comments = 5000

// What became of the comments, in percent, and how long it took to locate them.
pub data Rates {
  right: F64,
  wrong: F64,
  ambiguous: F64,
  gone: F64,

  // Those that are ambiguous, with the right place listed.
  offered: F64,
  elapsed: Duration,
}

data Comment { subject: Subject, spot: Spot, anchor: Anchor }

pub type Trial {
  documents: List<Document>,
  comments: List<Comment>,
  pub readonly index_time: Duration,
  pub readonly anchor_time: Duration,
  rng: random.Rng,
}

pub fn Trial.comment_count(self) -> Size { @comments.size }

// Some code has nothing for an edit to work on.
pub fn Trial.can_measure(self, kind: Edit) -> Bool {
  @comments.any(comment => comment.subject == subject_of(kind))
}

// Makes comments that each have `size` lines, or up to that many words.
pub fn Trial.new(take documents: List<Document>, size: Int) -> Trial {
  // Those on any lines have their own generator, so that the others don't change their rates.
  var rng = random.new(1), other_rng = random.new(2)
  chosen = choose_comments(documents, :any_lines, size, edit rng)
    + choose_comments(documents, :words, size, edit other_rng)
    + choose_comments(documents, :function_lines, size, edit other_rng)
  (index, index_time) = timed_index(documents)
  start = Clock.monotonic()
  comments = chosen.map(((subject, spot)) => {
    Comment { subject, spot, anchor: anchor_for(index, documents[spot.document], spot) }
  })

  Trial { documents, comments, index_time, anchor_time: Clock.monotonic() - start, rng }
}

fn anchor_for(index: Index, document: Document, spot: Spot) -> Anchor {
  columns = spot.selection else return index.anchor(document.path, spot.start + 1, spot.end)
  offset = document.offset_of(spot.start)
  index.anchor_bytes(document.path, offset + columns.start, offset + columns.end)
}

// Each file gets at most one comment, so that one comment's edit doesn't disturb another.
fn choose_comments(
  documents: [Document],
  subject: Subject,
  size: Int,
  edit rng: random.Rng,
) -> List<(Subject, Spot)> {
  var comments = List<(Subject, Spot)>()
  for i in 0..documents.size {
    if choose(documents, i, subject, size, edit rng) is some(spot) {
      comments.push((subject, spot))
    }
  }

  rng.sample(comments, min(comments.size, max_comments))
}

// Makes an edit, and looks for the comments in both ways. The edit depends on those that were
// measured before it, since they share a generator.
pub fn Trial.measure(edit self, kind: Edit) -> Map<Way, Rates> {
  comments = @comments.filter(comment => comment.subject == subject_of(kind))
  var edited = copy @documents
  expected = comments.map(comment => apply(kind, edit edited, comment.spot, edit @rng))
  index = index_documents(edited)
  var rates = Map<Way, Rates>()
  for way in both_ways {
    rates[way] = rates_of(edited, expected, i => {
      path = edited[comments[i].spot.document].path
      way.find(index, comments[i].anchor, path, path)
    })
  }

  rates
}

fn rates_of<E>(
  edited: [Document],
  expected: [Spot?],
  outcome_of: fn(Int) -> Outcome fails E,
) -> Rates {
  start = Clock.monotonic()
  outcomes = List.filled_by(expected.size, i => outcome_of(i))
  elapsed = Clock.monotonic() - start

  var right = 0, wrong = 0, ambiguous = 0, gone = 0, offered = 0
  for i, outcome in outcomes {
    match outcome {
      :placed(place) | :changed(place) if is_right(edited, expected[i], place) => right += 1
      :placed(_) | :changed(_) => wrong += 1
      :ambiguous(places) => {
        ambiguous += 1
        if places.any(place => is_right(edited, expected[i], place)) { offered += 1 }
      }
      :gone => gone += 1
    }
  }

  Rates {
    right: percent(right, outcomes.size),
    wrong: percent(wrong, outcomes.size),
    ambiguous: percent(ambiguous, outcomes.size),
    gone: percent(gone, outcomes.size),
    offered: percent(offered, outcomes.size),
    elapsed,
  }
}

// Whether a place overlaps the lines or the selection where a comment belongs.
fn is_right(edited: [Document], expected: Spot?, place: Place) -> Bool {
  spot = expected else return false
  document = edited[spot.document]
  if place.path != document.path { return false }
  columns = spot.selection else return place.first_line <= spot.end and spot.start < place.last_line
  offset = document.offset_of(spot.start)
  place.start < offset + columns.end and offset + columns.start < place.end
}

fn percent(count: Int, total: Int) -> F64 { 100.0 * F64(count) / F64(total) }

// How many points more often than the plain way following may be wrong.
const most_extra_wrong = 0.3

// Returns a line for each kind of edit and each way whose rates are beyond their limits.
pub fn Trial.shortfalls(edit self, limits_of: fn(Edit) -> Limits) -> List<Text> {
  var found = List<Text>()
  for kind in Edit.all {
    both = @measure(kind)
    for way, rates in both {
      if rates.meets(limits_of(kind), way)
          and rates.wrong <= both[:plain].wrong + most_extra_wrong {
        continue
      }

      shown = [
        ("right", rates.right),
        ("reached", rates.reached()),
        ("wrong", rates.wrong),
        ("gone", rates.gone),
      ].map(((name, rate)) => "{rate.to_fixed(2)}% {name}")
      found.push("{kind.name}, {way.name}: {shown.join(", ")}")
    }
  }

  found
}

fn Rates.reached(self) -> F64 { @right + @offered }

fn Rates.meets(self, limits: Limits, way: Way) -> Bool {
  @right >= for_way(way, limits.least_right)
    and @reached() >= for_way(way, limits.least_reached)
    and @wrong <= for_way(way, limits.most_wrong)
    and for_way(way, limits.least_gone) <= @gone <= for_way(way, limits.most_gone)
}

fn for_way(way: Way, pair: Pair) -> F64 {
  (following, plain) = pair
  if way is :plain { plain } else { following }
}
