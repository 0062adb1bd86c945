// Saves an anchor, and reads it back. Numbers have their lowest byte first.
//
// Every format starts with a header and the marks, and the first has nothing more:
//
//   0       the format's version, from 1 to 3
//   1       bit 0 is `is_on_lines`, bit 1 is `is_distinctive`, and bits 4 to 7 count the marks
//   2, 3    `tail` and `lookalike`
//   4-15    `start`, `size` and `digest`
//   16-23   `home`
//   24-63   five bytes for each mark, and then zeros. The first four have the key in bits 0 to 27,
//           the weight in bits 28 to 30 and `is_from_end` in bit 31. The fifth is the distance
//
// The second format adds a trailer, which has an `Alone`:
//
//   64-67   `weights`, in four bits each with the first mark's lowest
//   68      `lookalike`
//   69      bit 0 is `is_boilerplate`
//
// The third adds a `Nearby` to that, starting in the bits that the second leaves as zeros:
//
//   69      `top`, with `clearance` in bits 1 to 3 and `most_marks` in bits 4 to 7
//   70      `bottom`, in the same bits
//   71      `is_repeated`, with the first mark's in the lowest bit
part of anchor

const marks_at = 24
const mark_size = 5
const alone_weights_at = 64
const alone_lookalike_at = 68
const is_boilerplate_at = 69
const top_at = is_boilerplate_at
const bottom_at = 70
const is_repeated_at = 71

table version_of(format: Format) -> u8 {
  :first       => 1
  :second(_)   => 2
  :third(_, _) => 3
}

table saved_size(version: u8) -> Size {
  1    => 64
  2    => 70
  else => 72
}

pub type BadAnchor = unknown_version(u8) | damaged

BadAnchor is Shown {
  fn text(self) -> Text {
    match self {
      :unknown_version(found) =>
        "the anchor has format {found}, and only formats 1 to 3 can be read"
      :damaged => "the bytes aren't a saved anchor"
    }
  }
}

pub fn Anchor.to_bytes(self) -> List<u8> {
  claim never panics
  claim has_anchor(result, self)

  version = version_of(@format)
  var bytes = List.filled(saved_size(version), u8(0))
  bytes[0] = version
  bytes[1] = u8(@is_on_lines) | (u8(@is_distinctive) << 1) | (u8(@marks.size) << 4)
  bytes[2] = @tail
  bytes[3] = @lookalike
  bytes.store_le32(4, @start)
  bytes.store_le32(8, @size)
  bytes.store_le32(12, @digest)
  bytes.store_le64(16, @home)
  for i, mark in @marks {
    invariant every j in 0..i { has_saved_mark(bytes, 24 + 5 * j, @marks[j]) }

    at = marks_at + i * mark_size
    bytes.store_le32(at, mark.key | (u32(mark.weight) << key_bits) | (u32(mark.is_from_end) << 31))
    bytes[at + 4] = u8.wrap(mark.distance)
  }

  match @format {
    :first => {}
    :second(alone) => write_alone(edit bytes, alone)
    :third(alone, nearby) => {
      write_alone(edit bytes, alone)
      write_nearby(edit bytes, nearby)
    }
  }

  bytes
}

fn write_alone(edit bytes: [u8], alone: Alone) {
  proved require bytes.size >= saved_size(2)

  claim has_alone(bytes, alone) and bytes[69] < 2
  claim every at in 0..64 { bytes[at] == (old bytes)[at] }

  for i in 0..max_marks / 2 {
    bytes[alone_weights_at + i] = u8(alone.weights[2 * i] + 16 * alone.weights[2 * i + 1])
  }

  bytes[alone_lookalike_at] = alone.lookalike
  bytes[is_boilerplate_at] = u8(alone.is_boilerplate)
}

fn write_nearby(edit bytes: [u8], nearby: Nearby) {
  proved require bytes.size == saved_size(3), bytes[top_at] < 2

  bytes[top_at] += nearby.top.to_byte()
  bytes[bottom_at] = nearby.bottom.to_byte()
  bytes[is_repeated_at] = pack(nearby.is_repeated)
}

fn pack(flags: [Bool; 8]) -> u8 {
  claim every i in 0..8 { has_bit(result, i) == flags[i] }

  var byte = u8(0)
  for i, flag in flags { byte |= u8(flag) << i }
  byte
}

fn has_bit(byte: u8, bit: Int) -> Bool { (byte >> bit) & 1 == 1 }

fn Likeness.to_byte(self) -> u8 { u8(2 * @clearance + 16 * @most_marks) }

// There's no checksum, so a flipped bit may give a valid anchor for some other code.
pub fn Anchor.from_bytes(bytes: [u8]) -> Anchor fails BadAnchor {
  claim never panics

  // Nothing is accepted but a saved anchor.
  claim if succeeds { result.to_bytes()[..] == bytes }

  anchor = read_fields(bytes)

  // This refuses any unused bit that's set.
  if anchor.to_bytes()[..] != bytes { fail :damaged }
  anchor
}

fn read_fields(bytes: [u8]) -> Anchor fails BadAnchor {
  claim every saved: Anchor {
    if has_anchor(bytes, saved) { succeeds and result == saved }
  }

  version = bytes.first() else fail :damaged
  if version is not 1..=3 { fail :unknown_version(version) }
  if bytes.size != saved_size(version) { fail :damaged }
  (flags, size) = (bytes[1], bytes.load_le32(8))
  mark_count = Int(flags >> 4)
  if mark_count > max_marks or size == 0 { fail :damaged }
  Anchor {
    home: bytes.load_le64(16),
    start: bytes.load_le32(4),
    size,
    digest: bytes.load_le32(12),
    is_on_lines: flags & 1 != 0,
    tail: bytes[2],
    is_distinctive: flags & 2 != 0,
    lookalike: bytes[3],
    marks: List.filled_by(mark_count, i => read_mark(bytes, marks_at + i * mark_size)),
    format: match version {
      1 => :first
      2 => :second(read_alone(bytes))
      else => :third(read_alone(bytes), read_nearby(bytes))
    },
  }
}

fn read_alone(bytes: [u8]) -> Alone fails BadAnchor {
  require bytes.size >= saved_size(2)

  claim every alone: Alone {
    if has_alone(bytes, alone) { succeeds and result == alone }
  }

  var weights: [Weight; max_marks] = [0; max_marks]
  for i in 0..max_marks / 2 {
    weights[2 * i] = Weight.of(bytes[alone_weights_at + i] % 16) else fail :damaged
    weights[2 * i + 1] = Weight.of(bytes[alone_weights_at + i] / 16) else fail :damaged
  }

  Alone {
    weights,
    lookalike: bytes[alone_lookalike_at],
    is_boilerplate: bytes[is_boilerplate_at] % 2 == 1,
  }
}

fn read_nearby(bytes: [u8]) -> Nearby fails BadAnchor {
  require bytes.size == saved_size(3)

  claim every nearby: Nearby {
    if has_nearby(bytes, nearby) { succeeds and result == nearby }
  }

  var is_repeated = [false; max_marks]
  for i in 0..max_marks { is_repeated[i] = has_bit(bytes[is_repeated_at], i) }
  Nearby { is_repeated, top: read_likeness(bytes[top_at]), bottom: read_likeness(bytes[bottom_at]) }
}

fn read_likeness(byte: u8) -> Likeness fails BadAnchor {
  if byte / 16 > max_marks { fail :damaged }
  Likeness { most_marks: byte / 16, clearance: byte / 2 % 8 }
}

fn read_mark(bytes: [u8], at: Size) -> Mark fails BadAnchor {
  require at + mark_size <= bytes.size

  claim every mark: Mark {
    if has_saved_mark(bytes, at, mark) { succeeds and result == mark }
  }

  word = bytes.load_le32(at)
  weight = Weight.of((word >> key_bits) & 7) else fail :damaged
  Mark {
    key: word & ((1 << key_bits) - 1),
    weight,
    distance: i8.wrap(bytes[at + 4]),
    is_from_end: word >> 31 == 1,
  }
}

// Every anchor can be read back, and is then the same anchor.
pub proof fn reading_undoes_saving(anchor: Anchor) {
  claim Anchor.from_bytes(anchor.to_bytes()) == anchor
}

// These give the formats, apart from their padding. They have their own copy of each offset, so
// that a slip in the code above can't change both.
spec fn has_anchor(bytes: [u8], anchor: Anchor) -> Bool {
  has_format(bytes, anchor.format)
    and has_header(bytes, anchor)
    and every i, mark in anchor.marks { has_saved_mark(bytes, 24 + 5 * i, mark) }
}

// Whether the version, the size and any trailer are this format's.
spec fn has_format(bytes: [u8], format: Format) -> Bool {
  match format {
    :first => bytes.size == 64 and bytes[0] == 1
    :second(alone) =>
      bytes.size == 70 and bytes[0] == 2 and has_alone(bytes, alone) and bytes[69] < 2
    :third(alone, nearby) =>
      bytes.size == 72 and bytes[0] == 3 and has_alone(bytes, alone) and has_nearby(bytes, nearby)
  }
}

spec fn has_header(bytes: [u8], anchor: Anchor) -> Bool {
  bytes.size >= 24
    and bytes[1]
      == Int(anchor.is_on_lines) + 2 * Int(anchor.is_distinctive) + 16 * anchor.marks.size
    and bytes[2] == anchor.tail
    and bytes[3] == anchor.lookalike
    and bytes.load_le32(4) == anchor.start
    and bytes.load_le32(8) == anchor.size
    and bytes.load_le32(12) == anchor.digest
    and bytes.load_le64(16) == anchor.home
}

spec fn has_saved_mark(bytes: [u8], at: Int, mark: Mark) -> Bool {
  0 <= at <= 64 - 5
    and bytes.size >= 64
    and bytes.load_le32(at)
      == Int(mark.key) + mark.weight * (1 << 28) + Int(mark.is_from_end) * (1 << 31)
    and bytes[at + 4] == u8.wrap(mark.distance)
}

spec fn has_alone(bytes: [u8], alone: Alone) -> Bool {
  bytes.size >= 70
    and (every i in 0..4 {
      bytes[64 + i] == alone.weights[2 * i] + 16 * alone.weights[2 * i + 1]
    })
    and bytes[68] == alone.lookalike
    and bytes[69] % 2 == Int(alone.is_boilerplate)
}

spec fn has_nearby(bytes: [u8], nearby: Nearby) -> Bool {
  bytes.size == 72
    and bytes[69] / 2 == nearby.top.clearance + 8 * nearby.top.most_marks
    and bytes[70] == 2 * nearby.bottom.clearance + 16 * nearby.bottom.most_marks
    and every i in 0..8 { has_bit(bytes[71], i) == nearby.is_repeated[i] }
}
