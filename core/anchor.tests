const sample = Anchor {
  home: 0x0807_0605_0403_0201,
  start: 0x100,
  size: 9,
  digest: 0xddcc_bbaa,
  is_on_lines: true,
  tail: 20,
  is_distinctive: false,
  lookalike: 7,
  marks: [Mark { key: 0x123_4567, weight: 6, distance: -2, is_from_end: true }],
}

test "the format, worked by hand" {
  header: List<u8> = [
    1, 0x11, 20, 7, 0, 1, 0, 0, 9, 0, 0, 0, 0xaa, 0xbb, 0xcc, 0xdd, 1, 2, 3, 4, 5, 6, 7, 8,
  ]
  expect sample.to_bytes().list()
    == header + [0x67, 0x45, 0x23, 0xe1, 0xfe] + List.filled(35, u8(0))
}

test "reading undoes saving" (anchor: Anchor) {
  expect Anchor.from_bytes(anchor.to_bytes()) == anchor
}

test "bytes of the wrong length are refused" {
  padded = sample.to_bytes().list() + [0]
  for size in 0..=65 {
    if size != 64 { expect Anchor.from_bytes(padded[..size]) fails :damaged }
  }
}

test "an impossible field is refused" {
  // These are too many marks, an unused flag, no tokens, a weight of 7 and padding that isn't zero.
  for (at, byte) in [(1, 0x91), (1, 0x15), (8, 0), (27, 0xf1), (63, 1)] {
    var bytes = sample.to_bytes()
    bytes[at] = u8(byte)
    expect Anchor.from_bytes(bytes) fails :damaged
  }

  expect Anchor.from_bytes([2, 0, 0]) fails :unknown_version(2)
}
