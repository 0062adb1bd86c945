fn Positions.list(self) -> List<Int> { List.filled_by(@count(), i => @get(i)) }

// Gives each file a fingerprint at every token.
fn postings_of(files: [List<Key>]) -> Postings {
  Postings(
    files.map(keys => List.filled_by(keys.size, at => Fingerprint { key: keys[at], at: u32(at) })),
    List.filled_by(files.size, file => u32(files[..file].sum(keys => keys.size))),
  )
}

fn plain_positions(keys: [Key], wanted: Key) -> List<Int> {
  List.filled_by(keys.size, at => at).filter(at => keys[at] == wanted)
}

test "a lookup agrees with a search of every file" (files: List<List<Key>>, other: Key) {
  (postings, keys) = (postings_of(files), files.flatten())
  for key in keys + [other] {
    expect postings.find(key).list() == plain_positions(keys, key)
  }
}

test "a lookup is right when there are several piles and many buckets" {
  keys: List<Key> = List.filled_by(70_000, i => u32(i % 30_000 * 158_003 % (1 << key_bits)))
  postings = postings_of(keys.chunks(3000).map(chunk => copy chunk) + [[0xfff_ffff]])
  expect postings.piles.size == 4
  for at in 0..30_000 by 7 {
    expect postings.find(keys[at]).list()
      == [at, at + 30_000, at + 60_000].filter(each => each < 70_000)
  }

  expect postings.find(0xfff_ffff).list() == [70_000]
}

test "the nearest position agrees with a plain search" {
  keys: List<Key> = [0, 7, 7, 0, 0, 7, 0, 7, 0]
  postings = postings_of([keys])
  for target in -2..11 {
    for start in -1..10 {
      for end in -1..10 {
        expected =
          plain_positions(keys, 7).filter(at => start <= at < end).min_by(at => (at - target).abs())
        expect postings.find(7).nearest(target, start, end) == expected
      }
    }
  }
}

test "the positions in a range agree with a plain search" {
  keys: List<Key> = [0, 7, 7, 0, 0, 7, 0, 7, 0]
  (start, end) = (each(0..10), each(0..10))
  expect postings_of([keys]).find(7).within(start, end).list()
    == plain_positions(keys, 7).filter(at => start <= at < end)
}
