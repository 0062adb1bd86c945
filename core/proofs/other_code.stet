// Why a copy that was already near the commented code isn't taken for it once that's cut out.
part of vetoes

// Whether the file is as it was from a copy outward, as far as the file's edge. The copy started at
// `was`, and starts at `now`.
spec fn is_untouched_beyond(
  before: Tokens,
  after: Tokens,
  size: Int,
  end: End,
  was: Int,
  now: Int,
) -> Bool {
  (if end is :top { now == was } else { after.count() - now == before.count() - was })
    and every at: Int {
      every key: Key {
        is_beyond = if end is :top { at + 4 <= now + size } else { at >= now }
        if is_beyond and has_run(after, key, at) { has_run(before, key, at - now + was) }
      }
    }
}

// Whatever is done on the commented code's side of such a copy, it's never picked.
pub proof fn old_copy_is_other_code(
  before: Source,
  after: Source,
  anchor: Anchor,
  end: End,
  was: Span,
  place: Candidate,
) {
  require was_surveyed_in(before, anchor)
  require is_whole_copy(before, anchor, was),
    is_whole_copy(after, anchor, place.span),
    after.has(place.span)
  require anchor.size <= end.beyond(anchor.start, was.start) <= 1024
  require is_untouched_beyond(
    before.tokens, after.tokens, anchor.size, end, was.start, place.span.start,
  )

  claim anchor.nearby() is some(noted) and may_be_other_code(after, anchor, noted, place)

  nearby = anchor.nearby() else return
  spec gap = end.beyond(anchor.start, was.start)
  spec shift = was.start - place.span.start
  prove nearby.at(end).clearance < 7 and (1 << nearby.at(end).clearance) <= gap
  prove every start in place.span.start - 256..=place.span.start + 256 {
    every margin: u32 {
      added = end.beyond(place.span.start, start)
      if added > -gap and margin + added >= 0 {
        not identifies(after.tokens, anchor, nearby, end, start, margin)
      }
    }
  } by {
    prove not identifies(before.tokens, anchor, nearby, end, start + shift)
    prove every mark in anchor.marks {
      if fits(after.tokens, anchor, mark, end, start, margin) {
        has_run(after.tokens, mark.key, start + mark.offset(anchor.size))
          and fits(before.tokens, anchor, mark, end, start + shift)
      }
    }

    prove count_marks(after.tokens, anchor, end, start, margin)
      <= count_marks(before.tokens, anchor, end, start + shift)
  }

  prove not rules_out_old_code(after.tokens, anchor, nearby, place.span, end)
  prove every i, mark in anchor.marks {
    every at in place.span.start..=place.span.end - 4 {
      if is_inside(anchor, mark) and key_at(after.tokens, at) == mark.key { nearby.is_repeated[i] }
    }
  } by {
    prove has_run(after.tokens, mark.key, at)
    prove fits(before.tokens, anchor, mark, :top, at + shift - mark.offset(anchor.size))
    prove not identifies(before.tokens, anchor, nearby, :top, at + shift - mark.offset(anchor.size))
  }

  prove not has_unrepeated_part(after.tokens, anchor, nearby, place.span)
  prove has_copy(before.tokens, anchor, was.start) and not anchor.is_distinctive
}
