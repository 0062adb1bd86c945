// Makes an anchor, by choosing a few of the fingerprints in and around the commented code.
import ./anchor {
  Alone, Anchor, Mark, Side, is_home, max_marks, max_weight, side_of, span_of, weight_of,
}
import ./copies { copies_in_neighborhood }
import ./corpus { Corpus }
import ./revision { Revision, identity }
import ./search { find_candidates, is_same_place }
import ./survey { survey, was_surveyed_in }
import ./tokens { RunHasher, Span, Tokens }
import ./verdict { Candidate }
import ./vetoes { is_boilerplate }
import ./winnow { fingerprints, key_at, run_size }

// A mark's distance has to fit in a byte.
const max_distance = 127

// Code of this many tokens has more marks inside it, and fewer around it.
const long_code_size = 32

// These are in tokens: how much farther from its target a mark may be, to avoid each drawback.
const cost_per_lost_weight = 8
const cost_per_shared_token = 4
const cost_of_wrong_side = 24

pub fn make_anchor(revision: Revision, file: Int, span: Span, is_on_lines: Bool) -> Anchor {
  require 0 <= file < revision.sources.size
  require 0 <= span.start < span.end <= revision.sources[file].tokens.count()

  claim never panics
  claim span_of(result) == span and is_home(result, revision.sources[file])
  claim was_surveyed_in(revision.sources[file], result)

  (corpus, source) = (Corpus.whole(revision), revision.sources[file])
  var anchor = Anchor {
    home: identity(source),
    start: u32(span.start),
    size: u32(span.size()),
    digest: RunHasher(span.size()).hash(source.tokens, span.start),
    is_on_lines,
    tail: u8(min(source.tokens.count() - span.end, 255)),
    is_distinctive: false,
    lookalike: 0,
    marks: choose_marks(possible_marks(corpus, source.tokens, span), span.size())
      .map(mark => reweigh(mark, source.tokens, span)),
    format: :first,
  }

  anchor.is_distinctive = copies_in_neighborhood(source.tokens, anchor, span.start).size == 1
  anchor.lookalike = lookalike_in(corpus, file, anchor, span)

  // The same marks are weighed again, by how often the file itself has them.
  own = Corpus.alone(revision, file)
  var alone = Alone {
    weights: [0; max_marks],
    lookalike: 0,
    is_boilerplate: is_boilerplate(corpus, anchor, source.tokens, span.start),
  }

  for i, mark in anchor.marks {
    counted = Mark { ..mark, weight: weight_of(own.find(mark.key).count()) }
    alone.weights[i] = reweigh(counted, source.tokens, span).weight
  }

  alone.lookalike = lookalike_in(own, 0, anchor.weighed(alone), span)
  anchor.format = :third(alone, survey(source, anchor))
  anchor
}

// Returns the most support that any place has, apart from the commented code itself.
fn lookalike_in(corpus: Corpus, file: Int, anchor: Anchor, span: Span) -> u8 {
  own = Candidate {
    file,
    span,
    kind: :intact,
    support: 0,
    undiluted_support: 0,
    is_familiar: true,
    is_pinned: true,
  }

  other =
    find_candidates(corpus, anchor).first_where(candidate => not is_same_place(candidate, own))
  u8(other?.support else 0)
}

fn possible_marks(corpus: Corpus, tokens: Tokens, span: Span) -> List<Mark> {
  near = fingerprints(
    tokens,
    max(span.start - max_distance, 0),
    min(span.end + max_distance, tokens.count()),
  )
  near.filter_map(print => {
    (from_start, from_end) = (Int(print.at) - span.start, Int(print.at) - span.end)
    is_from_end = from_end.abs() < from_start.abs()
    distance = try i8.of(if is_from_end { from_end } else { from_start })
    weight = weight_of(corpus.find(print.key).count())
    Mark { key: print.key, weight, distance, is_from_end }
  })
}

// Winnowing can keep a run on one line and pass over it on the next, so the table alone would make
// some of the commented code look unique when similar code nearby has it too.
fn reweigh(mark: Mark, tokens: Tokens, span: Span) -> Mark {
  if side_of(mark.offset(span.size()), span.size()) is not :inside { return mark }
  reach = max_distance + span.size()
  var count = 0
  for at in max(span.start - reach, 0)..=min(span.end + reach, tokens.count() - run_size) {
    if key_at(tokens, at) == mark.key { count += 1 }
  }

  Mark { ..mark, weight: min(mark.weight, weight_of(count)) }
}

// Where the marks should be, as offsets from the code's start, most important first. Those inside
// follow the code when it moves alone, and those around it find its edges when it's rewritten.
// They're spread out, so that one edit can't remove many.
fn targets(size: Int) -> List<Int> {
  last_run = max(size - run_size, 0)
  depth = min(size / 3, max_distance)
  outermost = if size >= long_code_size { [depth, last_run - depth] } else { [-30, last_run + 30] }
  [0, -run_size, size, last_run, -14, last_run + 14, outermost[0], outermost[1]]
}

fn choose_marks(take possible: List<Mark>, size: Int) -> List<Mark> {
  claim result.size <= 8
  claim every j in 0..result.size {
    every i in 0..j { result[i].key != result[j].key }
  }

  var chosen = List<Mark>()
  for target in targets(size) {
    best = possible.min_by(mark => cost(mark, target, chosen, size)) else break
    chosen.push(best)

    // Two marks with one key could both be counted for a single run.
    possible.retain(mark => mark.key != best.key)
  }

  chosen
}

fn cost(mark: Mark, target: Int, chosen: [Mark], size: Int) -> Int {
  offset = mark.offset(size)
  shared_tokens = chosen.sum(other => max(run_size - (other.offset(size) - offset).abs(), 0))
  is_on_wrong_side = side_of(offset, size) != side_of(target, size)
  (offset - target).abs()
    + (max_weight - mark.weight) * cost_per_lost_weight
    + shared_tokens * cost_per_shared_token
    + Int(is_on_wrong_side) * cost_of_wrong_side
}
