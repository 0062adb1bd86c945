// Looks for the commented tokens, going by their hash. Any run that has them is a copy, even the
// original. A whole copy also has its lines to itself, if the comment did.
import ./anchor { Anchor }
import ./evidence { has_copy, is_beside }
import ./source { Source }
import ./tokens { RunHasher, Span, Tokens }
import ./votes { Position }

// Code is near if it's within this many tokens, or a few hundred lines.
pub const neighborhood = 2048

pub fn is_copy_at(tokens: Tokens, anchor: Anchor, start: Int) -> Bool {
  RunHasher(anchor.size).is_at(tokens, anchor.digest, start)
}

// Whether a span has the commented tokens and no others.
pub fn is_copy_span(tokens: Tokens, anchor: Anchor, span: Span) -> Bool {
  span.size() == anchor.size and is_copy_at(tokens, anchor, span.start)
}

pub fn is_whole_copy_at(source: Source, anchor: Anchor, start: Int) -> Bool {
  is_copy_at(source.tokens, anchor, start) and stands_alone(source, anchor, start)
}

// Returns where each copy starts, from `first` to `last`, which needn't be in the file.
pub fn find_copies(tokens: Tokens, anchor: Anchor, first: Int, last: Int) -> List<Int> {
  RunHasher(anchor.size).find_all(tokens, anchor.digest, first, last)
}

pub fn find_whole_copies(source: Source, anchor: Anchor, first: Int, last: Int) -> List<Int> {
  claim every start in result { has_copy(source.tokens, anchor, start) }

  find_copies(source.tokens, anchor, first, last)
    .filter(start => stands_alone(source, anchor, start))
}

// Returns where the commented tokens start near a token, in order.
pub fn copies_in_neighborhood(tokens: Tokens, anchor: Anchor, start: Position) -> List<Int> {
  claim never panics
  claim every other: Int {
    result.has(other) == (has_copy(tokens, anchor, other) and (other - start).abs() <= 2048)
  }

  find_copies(tokens, anchor, start - neighborhood, start + neighborhood)
}

// Returns where the commented tokens start in a span, if they were nowhere else nearby.
pub fn find_distinctive_copy(tokens: Tokens, anchor: Anchor, span: Span) -> Int? {
  claim if result is some(start) { anchor.is_distinctive and has_copy(tokens, anchor, start) }
  claim if result is none and anchor.is_distinctive {
    every start in span.start..=span.end - anchor.size { not has_copy(tokens, anchor, start) }
  }

  if not anchor.is_distinctive { return none }
  find_copies(tokens, anchor, span.start, span.end - anchor.size).first()
}

// Returns the lines at or beside a spot that have just the commented tokens.
pub fn equal_lines_beside(source: Source, anchor: Anchor, spot: Span) -> List<Span> {
  proved require source.has(spot)

  claim never panics
  claim every line: Span { result.has(line) == is_beside(source, anchor, spot, line) }

  source.lines_near(spot).filter(line => is_copy_span(source.tokens, anchor, line))
}

// Returns what the comment would cover if a copy of its code started at a token.
pub fn extent(source: Source, anchor: Anchor, start: Int) -> Span {
  proved require has_copy(source.tokens, anchor, start)

  claim source.has(result) and result.start <= start <= result.end - anchor.size

  span = anchor.span_at(start)
  if anchor.is_on_lines { source.widen(span) } else { span }
}

pub fn stands_alone(source: Source, anchor: Anchor, start: Int) -> Bool {
  proved require has_copy(source.tokens, anchor, start)

  extent(source, anchor, start).size() == anchor.size
}
