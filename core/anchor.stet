// What's remembered about a comment's code. It holds hashes and counts, and none of the code.
import ./winnow { Key, run_size }

pub const max_marks = 8
pub const max_weight = 6

// How much a fingerprint's vote is worth.
pub type Weight = Int where 0 <= it <= max_weight

// Boilerplate says little about where a comment belongs, so a fingerprint's weight falls with the
// number of times that it occurs.
pub table weight_of(occurrences: Size) -> Weight {
  0..=1   => 6
  2       => 4
  3..=4   => 3
  5..=16  => 2
  17..=64 => 1
  else    => 0
}

// A fingerprint in or near the commented code.
pub data Mark {
  key: Key,

  // Its weight in the revision where the anchor was made.
  weight: Weight,

  // It starts this many tokens after the code's start, or after its end.
  distance: i8,
  is_from_end: Bool,
}

// Returns how many tokens after the code's start the mark starts.
pub fn Mark.offset(self, code_size: Int) -> Int {
  Int(@distance) + if @is_from_end { code_size } else { 0 }
}

// Where a run lies compared with the commented code. One that crosses an edge counts as outside.
pub type Side = before | inside | after

pub fn side_of(offset: Int, code_size: Int) -> Side {
  if offset < 0 { :before } else if offset + run_size <= code_size { :inside } else { :after }
}

pub type Anchor {
  // The identity of the file that it was made in.
  internal home: u64,

  // Which of that file's tokens the comment is on, and their hash.
  internal start: u32,
  internal size: u32 where it > 0,
  internal digest: u32,

  // Whether the comment is on whole lines, and not on a selection within them.
  internal is_on_lines: Bool,

  // How many tokens came after them, or 255 if there were more.
  internal tail: u8,

  // Whether those tokens occurred nowhere else nearby. A closing brace usually does.
  internal is_distinctive: Bool,

  // The most support that any other place had when the anchor was made. If the commented code is
  // later deleted or edited, that place mustn't inherit the comment.
  internal lookalike: u8,

  internal marks: List<Mark> where it.size <= max_marks,
}

pub Anchor is Equal
