// What's remembered about a comment's code. It holds hashes and counts, and none of the code.
//
// Saved, it takes 72 bytes. Numbers have their lowest byte first:
//
//   0       the format's version, which is 3
//   1       bit 0 is `is_on_lines`, bit 1 is `is_distinctive`, and bits 4 to 7 count the marks
//   2, 3    `tail` and `lookalike`
//   4-15    `start`, `size` and `digest`
//   16-23   `home`
//   24-63   five bytes for each mark, and then zeros. The first four have the key in bits 0 to 27,
//           the weight in bits 28 to 30 and `is_from_end` in bit 31. The fifth is the distance
//   64-67   `alone.weights`, in four bits each with the first mark's lowest
//   68      `alone.lookalike`
//   69      bit 0 is `alone.is_boilerplate`. The rest is `nearby.top`, with `clearance` in bits 1
//           to 3 and `most_marks` in bits 4 to 7
//   70      `nearby.bottom`, in the same bits
//   71      `nearby.is_repeated`, with the first mark's in the lowest bit
//
// Version 2 has no `nearby`, and takes 70 bytes. Version 1 has just the first 64.
import ./revision { identity_at }
import ./source { Source }
import ./tokens { RunHasher, Span, Tokens }
import ./winnow { Key, key_bits, run_size }

table saved_size(version: u8) -> Size {
  1    => 64
  2    => 70
  else => 72
}

const header_size = 24
const mark_size = 5

pub const max_marks = 8
pub const max_weight = 6

// How much a fingerprint's vote is worth.
pub type Weight = Int where 0 <= it <= max_weight

// Boilerplate says little about where a comment belongs, so a fingerprint's weight falls with the
// number of times that it occurs.
pub table weight_of(occurrences: Size) -> Weight {
  0..=1   => 6
  2       => 4
  3..=4   => 3
  5..=16  => 2
  17..=64 => 1
  else    => 0
}

// A fingerprint in or near the commented code.
pub data Mark {
  key: Key,

  // Its weight in the revision where the anchor was made.
  weight: Weight,

  // It starts this many tokens after the code's start, or after its end.
  distance: i8,
  is_from_end: Bool,
}

// Returns how many tokens after the code's start the mark starts.
pub fn Mark.offset(self, code_size: Int) -> Int {
  Int(@distance) + if @is_from_end { code_size } else { 0 }
}

// Where a run lies compared with the commented code. One that crosses an edge counts as outside.
pub type Side = before | inside | after

pub fn side_of(offset: Int, code_size: Int) -> Side {
  if offset < 0 { :before } else if offset + run_size <= code_size { :inside } else { :after }
}

// What it takes to judge the anchor's own file alone. All of it is as of when the anchor was made.
pub data Alone {
  // Each mark's weight and the look-alike's support, had there been no other files.
  weights: [Weight; max_marks],
  lookalike: u8,

  // Whether the commented code had no fingerprint but boilerplate, counting all the files.
  is_boilerplate: Bool,
}

// One end of the commented code.
pub type End = top | bottom

// Returns how far one start is beyond another, going out from this end.
pub fn End.beyond(self, from: Int, to: Int) -> Int {
  if self is :top { from - to } else { to - from }
}

// Returns where the code would start if it shared this end with a span.
pub fn End.start_for(self, span: Span, code_size: Int) -> Int {
  if self is :top { span.start } else { span.end - code_size }
}

// An end's marks are those that stop at least `margin` tokens short of the other end. So with no
// margin, those inside the code belong to both.
pub fn Mark.is_of(self, end: End, code_size: u32, margin: u32 = 0) -> Bool {
  offset = @offset(code_size)
  if end is :top { offset + run_size + margin <= code_size } else { offset >= margin }
}

// The nearest copy of the commented code was at least `1 << clearance` tokens away, unless there
// was none nearby.
pub type Clearance = Int where 0 <= it <= no_copy
pub const no_copy = 7

// How like one end of the commented code the other code near it was.
pub data Likeness {
  // The most of that end's marks that any other place had.
  most_marks: Int where 0 <= it <= max_marks,

  // This is for the copies beyond that end.
  clearance: Clearance,
}

// What it takes to tell the commented code from other code near it, as of when the anchor was made.
pub data Nearby {
  // Whether other code had each mark too.
  is_repeated: [Bool; max_marks],
  top: Likeness,
  bottom: Likeness,
}

pub fn Nearby.at(self, end: End) -> Likeness {
  if end is :top { @top } else { @bottom }
}

pub type Anchor {
  // The identity of the file that it was made in.
  internal home: u64,

  // Which of that file's tokens the comment is on, and their hash.
  internal start: u32,
  internal size: u32 where it > 0,
  internal digest: u32,

  // Whether the comment is on whole lines, and not on a selection within them.
  internal is_on_lines: Bool,

  // How many tokens came after them, or 255 if there were more.
  internal tail: u8,

  // Whether those tokens occurred nowhere else nearby. A closing brace usually does.
  internal is_distinctive: Bool,

  // The most support that any other place had when the anchor was made. If the commented code is
  // later deleted or edited, that place mustn't inherit the comment.
  internal lookalike: u8,

  internal marks: List<Mark> where it.size <= max_marks,

  // Only following uses this. An anchor that was saved as version 1 doesn't have it.
  internal alone: Alone?,

  // One that was saved as version 1 or 2 doesn't have this.
  internal nearby: Nearby?,
} where nearby is none or alone is not none

pub Anchor is Equal

// Returns the tokens that the commented code would cover if it had this start.
internal fn Anchor.span_at(self, start: Int) -> Span { Span { start, end: start + @size } }

// Returns the anchor that the vote uses in the own file. A mark that was boilerplate in the whole
// revision still has no weight.
internal fn Anchor.weighed(self, alone: Alone) -> Anchor {
  marks = List.filled_by(@marks.size, i => Mark {
    ..@marks[i],
    weight: if @marks[i].weight == 0 { 0 } else { alone.weights[i] },
  })

  Anchor { ..self, marks, lookalike: alone.lookalike, alone }
}

// Takes a fingerprint of the commented code, and says whether it shows that the code wasn't all
// boilerplate. Version 1 only knows about its marks.
internal fn Anchor.vouches_for(self, key: Key) -> Bool {
  if @alone is some(alone) { return not alone.is_boilerplate }
  @marks.any(mark => mark.key == key and mark.weight > 0)
}

// The tokens that the comment was on, counted from the top of its file.
pub spec fn span_of(anchor: Anchor) -> Span {
  Span { start: anchor.start, end: Int(anchor.start) + anchor.size }
}

// Whether a file has the path and the tokens of the one that the anchor was made in.
pub spec fn is_home(anchor: Anchor, source: Source) -> Bool {
  was_made_in(anchor, source.path, source.tokens)
}

pub spec fn was_made_in(anchor: Anchor, path: Str, tokens: Tokens) -> Bool {
  anchor.home == identity_at(path, tokens)
    and RunHasher(anchor.size).is_at(tokens, anchor.digest, anchor.start)
}

pub type BadAnchor = unknown_version(u8) | damaged

BadAnchor is Shown {
  fn text(self) -> Text {
    match self {
      :unknown_version(found) =>
        "the anchor has format {found}, and only formats 1 to 3 can be read"
      :damaged => "the bytes aren't a saved anchor"
    }
  }
}

pub fn Anchor.to_bytes(self) -> List<u8> {
  claim never panics
  claim has_header(result, self) and every i, mark in @marks { has_mark(result, 24 + 5 * i, mark) }

  version: u8 = if @alone is none { 1 } else if @nearby is none { 2 } else { 3 }
  var bytes = List.filled(saved_size(version), u8(0))
  bytes[0] = version
  bytes[1] = u8(@is_on_lines) | (u8(@is_distinctive) << 1) | (u8(@marks.size) << 4)
  bytes[2] = @tail
  bytes[3] = @lookalike
  bytes.store_le32(4, @start)
  bytes.store_le32(8, @size)
  bytes.store_le32(12, @digest)
  bytes.store_le64(16, @home)
  for i, mark in @marks {
    invariant every j in 0..i { has_mark(bytes, 24 + 5 * j, @marks[j]) }

    at = header_size + i * mark_size
    bytes.store_le32(at, mark.key | (u32(mark.weight) << key_bits) | (u32(mark.is_from_end) << 31))
    bytes[at + 4] = u8.wrap(mark.distance)
  }

  if @alone is some(alone) {
    spec first_part = bytes[..64]
    for i in 0..max_marks / 2 {
      invariant bytes[..64] == first_part

      bytes[64 + i] = u8(alone.weights[2 * i] + 16 * alone.weights[2 * i + 1])
    }

    bytes[68] = alone.lookalike
    bytes[69] = u8(alone.is_boilerplate)
  }

  if @nearby is some(nearby) {
    bytes[69] += nearby.top.to_byte()
    bytes[70] = nearby.bottom.to_byte()
    bytes[71] = pack(nearby.is_repeated)
  }

  bytes
}

fn pack(flags: [Bool; 8]) -> u8 {
  claim every i in 0..8 { has_bit(result, i) == flags[i] }

  var byte = u8(0)
  for i, flag in flags { byte |= u8(flag) << i }
  byte
}

fn has_bit(byte: u8, bit: Int) -> Bool { (byte >> bit) & 1 == 1 }

fn Likeness.to_byte(self) -> u8 { u8(2 * @clearance + 16 * @most_marks) }

// There's no checksum, so a flipped bit may give a valid anchor for some other code.
pub fn Anchor.from_bytes(bytes: [u8]) -> Anchor fails BadAnchor {
  claim never panics

  // Nothing is accepted but a saved anchor.
  claim if succeeds { result.to_bytes()[..] == bytes }

  anchor = read_fields(bytes)

  // This refuses any unused bit that's set.
  if anchor.to_bytes()[..] != bytes { fail :damaged }
  anchor
}

fn read_fields(bytes: [u8]) -> Anchor fails BadAnchor {
  claim every saved: Anchor {
    if has_header(bytes, saved)
        and every i, mark in saved.marks { has_mark(bytes, 24 + 5 * i, mark) } {
      succeeds and result == saved
    }
  }

  version = bytes.first() else fail :damaged
  if version is not 1..=3 { fail :unknown_version(version) }
  if bytes.size != saved_size(version) { fail :damaged }
  (flags, size) = (bytes[1], bytes.load_le32(8))
  mark_count = Int(flags >> 4)
  if mark_count > max_marks or size == 0 { fail :damaged }
  Anchor {
    home: bytes.load_le64(16),
    start: bytes.load_le32(4),
    size,
    digest: bytes.load_le32(12),
    is_on_lines: flags & 1 != 0,
    tail: bytes[2],
    is_distinctive: flags & 2 != 0,
    lookalike: bytes[3],
    marks: List.filled_by(mark_count, i => read_mark(bytes, header_size + i * mark_size)),
    alone: if version == 1 { none } else { read_alone(bytes) },
    nearby: if version < 3 { none } else { read_nearby(bytes) },
  }
}

fn read_alone(bytes: [u8]) -> Alone fails BadAnchor {
  require bytes.size >= saved_size(2)

  claim every alone: Alone {
    if has_alone(bytes, alone) { succeeds and result == alone }
  }

  var weights: [Weight; max_marks] = [0; max_marks]
  for i in 0..max_marks / 2 {
    weights[2 * i] = Weight.of(bytes[64 + i] % 16) else fail :damaged
    weights[2 * i + 1] = Weight.of(bytes[64 + i] / 16) else fail :damaged
  }

  Alone { weights, lookalike: bytes[68], is_boilerplate: bytes[69] % 2 == 1 }
}

fn read_nearby(bytes: [u8]) -> Nearby fails BadAnchor {
  require bytes.size == saved_size(3)

  claim every nearby: Nearby {
    if has_nearby(bytes, nearby) { succeeds and result == nearby }
  }

  var is_repeated = [false; max_marks]
  for i in 0..max_marks { is_repeated[i] = has_bit(bytes[71], i) }
  Nearby { is_repeated, top: read_likeness(bytes[69]), bottom: read_likeness(bytes[70]) }
}

fn read_likeness(byte: u8) -> Likeness fails BadAnchor {
  if byte / 16 > max_marks { fail :damaged }
  Likeness { most_marks: byte / 16, clearance: byte / 2 % 8 }
}

fn read_mark(bytes: [u8], at: Size) -> Mark fails BadAnchor {
  require at + mark_size <= bytes.size

  claim every mark: Mark {
    if has_mark(bytes, at, mark) { succeeds and result == mark }
  }

  word = bytes.load_le32(at)
  weight = Weight.of((word >> key_bits) & 7) else fail :damaged
  Mark {
    key: word & ((1 << key_bits) - 1),
    weight,
    distance: i8.wrap(bytes[at + 4]),
    is_from_end: word >> 31 == 1,
  }
}

// Every anchor can be read back, and is then the same anchor.
pub proof fn reading_undoes_saving(anchor: Anchor) {
  claim Anchor.from_bytes(anchor.to_bytes()) == anchor
}

// These give the format, apart from its padding.
spec fn has_header(bytes: [u8], anchor: Anchor) -> Bool {
  (if anchor.alone is some(alone) {
    has_alone(bytes, alone)
      and if anchor.nearby is some(nearby) {
        has_nearby(bytes, nearby) and bytes[0] == 3
      } else {
        bytes.size == 70 and bytes[69] < 2 and bytes[0] == 2
      }
  } else {
    bytes.size == 64 and bytes[0] == 1
  })
    and bytes[1]
      == Int(anchor.is_on_lines) + 2 * Int(anchor.is_distinctive) + 16 * anchor.marks.size
    and bytes[2] == anchor.tail
    and bytes[3] == anchor.lookalike
    and bytes.load_le32(4) == anchor.start
    and bytes.load_le32(8) == anchor.size
    and bytes.load_le32(12) == anchor.digest
    and bytes.load_le64(16) == anchor.home
}

spec fn has_mark(bytes: [u8], at: Int, mark: Mark) -> Bool {
  0 <= at <= 64 - 5
    and bytes.size >= 64
    and bytes.load_le32(at)
      == Int(mark.key) + mark.weight * (1 << 28) + Int(mark.is_from_end) * (1 << 31)
    and bytes[at + 4] == u8.wrap(mark.distance)
}

spec fn has_alone(bytes: [u8], alone: Alone) -> Bool {
  bytes.size >= 70
    and (every i in 0..4 {
      bytes[64 + i] == alone.weights[2 * i] + 16 * alone.weights[2 * i + 1]
    })
    and bytes[68] == alone.lookalike
    and bytes[69] % 2 == Int(alone.is_boilerplate)
}

spec fn has_nearby(bytes: [u8], nearby: Nearby) -> Bool {
  bytes.size == 72
    and bytes[69] / 2 == nearby.top.clearance + 8 * nearby.top.most_marks
    and bytes[70] == 2 * nearby.bottom.clearance + 16 * nearby.bottom.most_marks
    and every i in 0..8 { has_bit(bytes[71], i) == nearby.is_repeated[i] }
}
