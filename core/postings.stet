// A table from a fingerprint's key to everywhere that it occurs, which is built once and then only
// read. A position counts tokens through all the files, as if they were one.
import parallel
import sorted/numbers
import ./winnow { Fingerprint, Key, key_bits }

// Entries are first dealt into this many piles by their keys' top bits, so that each pile can be
// sorted on its own core, within its cache.
const pile_bits = 8

// There's about one bucket for this many entries, which fill a cache line.
const bucket_size = 8

pub type Postings {
  // Each has a key above a position. They're sorted.
  entries: List<u64>,

  // Where the entries start for each value of `key >> shift`, and then where the last of them end.
  buckets: List<u32>,
  shift: Int where 0 <= it <= key_bits,
}

// Takes each file's fingerprints, and the position of its first token.
pub fn Postings.new(files: [List<Fingerprint>], firsts: [u32]) -> Postings {
  require files.size == firsts.size

  var bounds = [0; (1 << pile_bits) + 1]
  for prints in files {
    for print in prints { bounds[pile_of(print.key) + 1] += 1 }
  }

  for pile in 1..bounds.size { bounds[pile] += bounds[pile - 1] }

  var entries = List.filled(bounds[bounds.size - 1], u64(0)), next = copy bounds
  for file, prints in files {
    for print in prints {
      pile = pile_of(print.key)
      entries[next[pile]] = (u64(print.key) << 32) | u64(firsts[file] + print.at)
      next[pile] += 1
    }
  }

  parallel.parts(edit entries, bounds, (_, edit pile) => numbers.sort_u64s(edit pile))

  shift = key_bits - min(u64(entries.size / bucket_size).bit_width(), key_bits)
  var buckets = List.filled((1 << (key_bits - shift)) + 1, u32(0))
  for entry in entries { buckets[Int(entry >> (32 + shift)) + 1] += 1 }
  for bucket in 1..buckets.size { buckets[bucket] += buckets[bucket - 1] }
  Postings { entries, buckets, shift }
}

fn pile_of(key: Key) -> Int { key >> (key_bits - pile_bits) }

pub fn Postings.find(self, key: Key) -> Positions {
  bucket = Int(key >> @shift)
  near = @entries[@buckets[bucket]..@buckets[bucket + 1]]
  start = near.partition_point(entry => entry >> 32 < key)
  end = near.partition_point(entry => entry >> 32 <= key)
  Positions { entries: near[start..end] }
}

// Where one key occurs, in ascending order.
pub type Positions { entries: [u64] }

pub fn Positions.count(self) -> Size { @entries.size }

pub fn Positions.get(self, i: Int) -> Int { u32.wrap(@entries[i]) }

// Returns the position in `start..end` that's nearest to `target`, or the lower of two that are.
pub fn Positions.nearest(self, target: Int, start: Int, end: Int) -> Int? {
  if start >= end { return none }
  split = @entries.partition_point(entry => u32.wrap(entry) < target.clamp(start, end))
  has_lower = split > 0 and @get(split - 1) >= start
  has_higher = split < @count() and @get(split) < end
  if has_higher and (not has_lower or @get(split) - target < target - @get(split - 1)) {
    @get(split)
  } else if has_lower {
    @get(split - 1)
  } else {
    none
  }
}
