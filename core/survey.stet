// Notes what the code near a new anchor's has in common with it, so that each end of the commented
// code can later be told from that code.
import ./anchor { Alone, Anchor, Clearance, End, Likeness, Nearby, max_marks, no_copy }
import ./copies { copies_in_neighborhood, neighborhood, stands_alone }
import ./ends { count_marks, identifies }
import ./evidence { has_copy, is_whole_copy }
import ./marks { has_mark }
import ./source { Source }
import ./tokens { Span, Tokens }
import ./votes { Position }
import ./winnow { key_at, run_size }

pub fn survey(source: Source, anchor: Anchor) -> Nearby {
  claim never panics
  claim identifies_no_other(source, anchor, result)
  claim is_clear(source, anchor, :top, result.top.clearance)
  claim is_clear(source, anchor, :bottom, result.bottom.clearance)

  others = starts_with_marks(source.tokens, anchor)
  var is_repeated = [false; max_marks]
  for i, mark in anchor.marks {
    is_repeated[i] = others.any(other => has_mark(source.tokens, anchor, mark, other))
  }

  Nearby {
    is_repeated,
    top: likeness(source, anchor, others, :top),
    bottom: likeness(source, anchor, others, :bottom),
  }
}

// Returns the other starts near the anchor's that have any of its marks.
fn starts_with_marks(tokens: Tokens, anchor: Anchor) -> List<Position> {
  claim never panics
  claim every other in anchor.start - 2048..=anchor.start + 2048 {
    every mark in anchor.marks {
      if other != anchor.start and has_mark(tokens, anchor, mark, other) { result.has(other) }
    }
  }

  // A mark's distance fits in a byte.
  (start, reach) = (Int(anchor.start), neighborhood + 128)
  var found = List<Position>()
  for at in max(start - reach, 0)..min(start + anchor.size + reach, tokens.count() - run_size + 1) {
    invariant every other in start - 2048..=start + 2048 {
      every mark in anchor.marks {
        if other != start
            and other + mark.offset(anchor.size) < at
            and has_mark(tokens, anchor, mark, other) {
          found.has(other)
        }
      }
    }

    // This test is only for speed.
    key = key_at(tokens, at)
    if not anchor.marks.any(mark => mark.key == key) { continue }
    spec earlier = found
    for i, mark in anchor.marks {
      invariant every one in earlier { found.has(one) }
      invariant every j in 0..i {
        from = at - anchor.marks[j].offset(anchor.size)
        if anchor.marks[j].key == key and 0 < (from - start).abs() <= 2048 { found.has(from) }
      }

      other = at - mark.offset(anchor.size)
      if mark.key == key and 0 < (other - start).abs() <= neighborhood { found.push(other) }
    }
  }

  found
}

fn likeness(source: Source, anchor: Anchor, others: [Position], end: End) -> Likeness {
  claim never panics
  claim every other in others {
    count_marks(source.tokens, anchor, end, other) <= result.most_marks
  }

  claim is_clear(source, anchor, end, result.clearance)

  starts = copies_in_neighborhood(source.tokens, anchor, anchor.start)
  var clearance: Clearance = no_copy
  for i, start in starts {
    invariant every j in 0..i {
      gap = end.beyond(anchor.start, starts[j])
      if gap > 0 and is_whole_copy(source, anchor, anchor.span_at(starts[j])) {
        clearance <= clearance_of(gap)
      }
    }

    distance = end.beyond(anchor.start, start)
    if distance > 0 and stands_alone(source, anchor, start) {
      clearance = min(clearance, clearance_of(distance))
    }
  }

  Likeness {
    most_marks: others.map(other => count_marks(source.tokens, anchor, end, other)).max() else 0,
    clearance,
  }
}

table clearance_of(distance: Int) -> Clearance {
  1       => 0
  2..=3   => 1
  4..=7   => 2
  8..=15  => 3
  16..=31 => 4
  32..=63 => 5
  else    => 6
}

// Whether an anchor holds what a new one does about the code near it.
pub spec fn was_surveyed_in(source: Source, anchor: Anchor) -> Bool {
  anchor.tail == min(source.tokens.count() - anchor.start - anchor.size, 255)
    and anchor.nearby() is some(nearby)
    and identifies_no_other(source, anchor, nearby)
    and is_clear(source, anchor, :top, nearby.top.clearance)
    and is_clear(source, anchor, :bottom, nearby.bottom.clearance)
    and every other in anchor.start - 2048..=anchor.start + 2048 {
      if anchor.is_distinctive and has_copy(source.tokens, anchor, other) { other == anchor.start }
    }
}

// Whether nothing else that's near the commented code could be taken for it, by either end.
spec fn identifies_no_other(source: Source, anchor: Anchor, nearby: Nearby) -> Bool {
  every other in anchor.start - 2048..=anchor.start + 2048 {
    other == anchor.start
      or not (identifies(source.tokens, anchor, nearby, :top, other)
        or identifies(source.tokens, anchor, nearby, :bottom, other))
  }
}

// Whether no copy beyond an end is closer than a clearance says.
spec fn is_clear(source: Source, anchor: Anchor, end: End, clearance: Clearance) -> Bool {
  every span: Span {
    gap = end.beyond(anchor.start, span.start)
    if is_whole_copy(source, anchor, span) and 0 < gap <= 2048 {
      clearance < 7 and 1 << clearance <= gap
    }
  }
}

// The survey holds in following too, which only gives the marks other weights.
pub proof fn weighing_keeps_survey(source: Source, anchor: Anchor, alone: Alone) {
  require was_surveyed_in(source, anchor)

  spec weighed = anchor.weighed(alone)
  claim was_surveyed_in(source, weighed)

  prove every other in anchor.start - 2048..=anchor.start + 2048 {
    every end: End {
      count_marks(source.tokens, weighed, end, other)
        == count_marks(source.tokens, anchor, end, other)
    }
  } by {
    cases anchor.marks.size
  }
}
