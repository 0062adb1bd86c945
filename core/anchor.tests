const first_sample = Anchor {
  home: 0x0807_0605_0403_0201,
  start: 0x100,
  size: 9,
  digest: 0xddcc_bbaa,
  is_on_lines: true,
  tail: 20,
  is_distinctive: false,
  lookalike: 7,
  marks: [Mark { key: 0x123_4567, weight: 6, distance: -2, is_from_end: true }],
  format: :first,
}

const sample_alone = Alone { weights: [6, 4, 0, 0, 0, 0, 0, 1], lookalike: 5, is_boilerplate: true }

const sample_nearby = Nearby {
  is_repeated: [true, false, true, false, false, false, false, true],
  top: Likeness { most_marks: 3, clearance: no_copy },
  bottom: Likeness { most_marks: 8, clearance: 2 },
}

const second_sample = Anchor { ..first_sample, format: :second(sample_alone) }
const third_sample = Anchor { ..first_sample, format: :third(sample_alone, sample_nearby) }

test "each format, worked by hand" {
  header: List<u8> = [
    1, 0x11, 20, 7, 0, 1, 0, 0, 9, 0, 0, 0, 0xaa, 0xbb, 0xcc, 0xdd, 1, 2, 3, 4, 5, 6, 7, 8,
  ]
  first = header + [0x67, 0x45, 0x23, 0xe1, 0xfe] + List.filled(35, u8(0))
  expect first_sample.to_bytes() == first
  expect second_sample.to_bytes() == [u8(2)] + first[1..] + [0x46, 0, 0, 0x10, 5, 1]
  expect third_sample.to_bytes() == [u8(3)] + first[1..] + [0x46, 0, 0, 0x10, 5, 0x3f, 0x84, 0x85]
}

test "reading undoes saving" (anchor: Anchor) {
  expect Anchor.from_bytes(anchor.to_bytes()) == anchor
}

test "bytes of the wrong length are refused" {
  saved = each(first_sample, second_sample, third_sample).to_bytes()
  padded = saved + List.filled(9, u8(0))
  for size in 0..=padded.size {
    if size != saved.size { expect Anchor.from_bytes(padded[..size]) fails :damaged }
  }
}

test "an impossible field is refused" {
  // These are too many marks, an unused flag, no tokens, a weight of 7 and padding that isn't zero.
  saved = each(first_sample, second_sample, third_sample).to_bytes()
  for (at, byte) in [(1, 0x91), (1, 0x15), (8, 0), (27, 0xf1), (63, 1)] {
    var bytes = copy saved
    bytes[at] = u8(byte)
    expect Anchor.from_bytes(bytes) fails :damaged
  }

  expect Anchor.from_bytes([4, 0, 0]) fails :unknown_version(4)
}

test "an impossible field of the second format is refused" {
  (at, byte) = each((64, 0x07), (67, 0x80), (69, 2))
  var bytes = second_sample.to_bytes()
  bytes[at] = u8(byte)
  expect Anchor.from_bytes(bytes) fails :damaged
}

test "an impossible field of the third format is refused" {
  (at, byte) = each((69, 0x90), (70, 0x90), (70, 1))
  var bytes = third_sample.to_bytes()
  bytes[at] = u8(byte)
  expect Anchor.from_bytes(bytes) fails :damaged
}
