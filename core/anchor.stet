// What's remembered about a comment's code. It holds hashes and counts, and none of the code.
part saving

import ./revision { identity_at }
import ./source { Source }
import ./tokens { RunHasher, Span, Tokens }
import ./winnow { Key, key_bits, run_size }

pub const max_marks = 8
pub const max_weight = 6

// How much a fingerprint's vote is worth.
pub type Weight = Int where 0 <= it <= max_weight

// Boilerplate says little about where a comment belongs, so a fingerprint's weight falls with the
// number of times that it occurs.
pub table weight_of(occurrences: Size) -> Weight {
  0..=1   => 6
  2       => 4
  3..=4   => 3
  5..=16  => 2
  17..=64 => 1
  else    => 0
}

// A fingerprint in or near the commented code.
pub data Mark {
  key: Key,

  // Its weight in the revision where the anchor was made.
  weight: Weight,

  // It starts this many tokens after the code's start, or after its end.
  distance: i8,
  is_from_end: Bool,
}

// Returns how many tokens after the code's start the mark starts.
pub fn Mark.offset(self, code_size: Int) -> Int {
  Int(@distance) + if @is_from_end { code_size } else { 0 }
}

// Where a run lies compared with the commented code. One that crosses an edge counts as outside.
pub type Side = before | inside | after

pub fn side_of(offset: Int, code_size: Int) -> Side {
  if offset < 0 { :before } else if offset + run_size <= code_size { :inside } else { :after }
}

// What it takes to judge the anchor's own file alone. All of it is as of when the anchor was made.
pub data Alone {
  // Each mark's weight and the look-alike's support, had there been no other files.
  weights: [Weight; max_marks],
  lookalike: u8,

  // Whether the commented code had no fingerprint but boilerplate, counting all the files.
  is_boilerplate: Bool,
}

// One end of the commented code.
pub type End = top | bottom

// Returns the side that's beyond it.
pub fn End.side(self) -> Side {
  if self is :top { :before } else { :after }
}

// Returns how far one start is beyond another, going out from this end.
pub fn End.beyond(self, from: Int, to: Int) -> Int {
  if self is :top { from - to } else { to - from }
}

// Returns where the code would start if it shared this end with a span.
pub fn End.start_for(self, span: Span, code_size: Int) -> Int {
  if self is :top { span.start } else { span.end - code_size }
}

// An end's marks are those that stop at least `margin` tokens short of the other end. So with no
// margin, those inside the code belong to both.
pub fn Mark.is_of(self, end: End, code_size: u32, margin: u32 = 0) -> Bool {
  offset = @offset(code_size)
  if end is :top { offset + run_size + margin <= code_size } else { offset >= margin }
}

// The nearest copy of the commented code was at least `1 << clearance` tokens away, unless there
// was none nearby.
pub type Clearance = Int where 0 <= it <= no_copy
pub const no_copy = 7

// How like one end of the commented code the other code near it was.
pub data Likeness {
  // The most of that end's marks that any other place had.
  most_marks: Int where 0 <= it <= max_marks,

  // This is for the copies beyond that end.
  clearance: Clearance,
}

// What it takes to tell the commented code from other code near it, as of when the anchor was made.
pub data Nearby {
  // Whether other code had each mark too.
  is_repeated: [Bool; max_marks],
  top: Likeness,
  bottom: Likeness,
}

pub fn Nearby.at(self, end: End) -> Likeness {
  if end is :top { @top } else { @bottom }
}

// Each format holds all that the one before it does, and something more. A new anchor has the last,
// and one that an earlier release saved keeps its own.
pub type Format = first | second(Alone) | third(Alone, Nearby)

pub type Anchor {
  // The identity of the file that it was made in.
  internal home: u64,

  // Which of that file's tokens the comment is on, and their hash.
  internal start: u32,
  internal size: u32 where it > 0,
  internal digest: u32,

  // Whether the comment is on whole lines, and not on a selection within them.
  internal is_on_lines: Bool,

  // How many tokens came after them, or 255 if there were more.
  internal tail: u8,

  // Whether those tokens occurred nowhere else nearby. A closing brace usually does.
  internal is_distinctive: Bool,

  // The most support that any other place had when the anchor was made. If the commented code is
  // later deleted or edited, that place mustn't inherit the comment.
  internal lookalike: u8,

  internal marks: List<Mark> where it.size <= max_marks,
  internal format: Format,
}

pub Anchor is Equal

// Only following uses this.
internal fn Anchor.alone(self) -> Alone? {
  match @format {
    :first => none
    :second(alone) | :third(alone, _) => alone
  }
}

internal fn Anchor.nearby(self) -> Nearby? {
  match @format {
    :first | :second(_) => none
    :third(_, nearby) => nearby
  }
}

// Returns the tokens that the commented code would cover if it had this start.
internal fn Anchor.span_at(self, start: Int) -> Span { Span { start, end: start + @size } }

// Returns the anchor that the vote uses in the own file. A mark that was boilerplate in the whole
// revision still has no weight.
internal fn Anchor.weighed(self, alone: Alone) -> Anchor {
  marks = List.filled_by(@marks.size, i => Mark {
    ..@marks[i],
    weight: if @marks[i].weight == 0 { 0 } else { alone.weights[i] },
  })

  format: Format = if @nearby() is some(nearby) { :third(alone, nearby) } else { :second(alone) }
  Anchor { ..self, marks, lookalike: alone.lookalike, format }
}

// Takes a fingerprint of the commented code, and says whether it shows that the code wasn't all
// boilerplate. The first format only knows about its marks.
internal fn Anchor.shows_rare_code(self, key: Key) -> Bool {
  if @alone() is some(alone) { return not alone.is_boilerplate }
  @marks.any(mark => mark.key == key and mark.weight > 0)
}

// The tokens that the comment was on, counted from the top of its file.
pub spec fn span_of(anchor: Anchor) -> Span {
  Span { start: anchor.start, end: Int(anchor.start) + anchor.size }
}

// Whether a file has the path and the tokens of the one that the anchor was made in.
pub spec fn is_home(anchor: Anchor, source: Source) -> Bool {
  was_made_in(anchor, source.path, source.tokens)
}

pub spec fn was_made_in(anchor: Anchor, path: Str, tokens: Tokens) -> Bool {
  anchor.home == identity_at(path, tokens)
    and RunHasher(anchor.size).is_at(tokens, anchor.digest, anchor.start)
}
