// A table from a fingerprint's key to everywhere that it occurs, which is built once and then only
// read. A position counts tokens through all the files, as if they were one.
import parallel
import sorted/numbers
import ./winnow { Fingerprint, Key, key_bits }

// The table is split into piles by the keys' top bits. Each is built on its own core, and has about
// this many entries, so that it's sorted within that core's cache.
const pile_size = 1 << 15

// A pile has about one bucket for this many entries, which fill a cache line.
const bucket_size = 8

// The files are dealt into piles in this many batches at once.
const batch_count = 16

type Bits = Int where 0 <= it <= key_bits

pub type Postings { piles: List<Buckets>, pile_bits: Bits }
  claim @piles.size == 1 << @pile_bits

// Entries that are grouped by some bits of their keys. Each has a key above a position.
type Buckets {
  entries: List<u64>,

  // Where each group starts, and then where the last one ends.
  bounds: List<u32>,
  shift: Bits,
}
  claim @bounds.size >= 2
  claim every j in 0..@bounds.size {
    @bounds[j] <= @entries.size and every i in 0..j { @bounds[i] <= @bounds[j] }
  }

// Takes each file's fingerprints, and the position of its first token.
pub fn Postings.new(files: [List<Fingerprint>], firsts: [u32]) -> Postings {
  require files.size == firsts.size

  pile_bits = bits_to_split(files.sum(prints => prints.size), pile_size)
  batches = parallel.filled_by(batch_count, batch => {
    (start, end) = (files.size * batch / batch_count, files.size * (batch + 1) / batch_count)
    deal(files[start..end], firsts[start..end], pile_bits)
  })

  Postings {
    piles: parallel.filled_by(1 << pile_bits, pile => gather(batches, pile, pile_bits)),
    pile_bits,
  }
}

fn bits_to_split(count: Size, group_size: Size) -> Bits {
  min(u64(count / group_size).bit_width(), key_bits)
}

// Groups some files' entries by pile.
fn deal(files: [List<Fingerprint>], firsts: [u32], pile_bits: Bits) -> Buckets {
  shift = key_bits - pile_bits
  var bounds = List.filled((1 << pile_bits) + 1, u32(0))
  for prints in files {
    for print in prints { bounds[Int(print.key >> shift) + 1] += 1 }
  }

  accumulate(edit bounds)
  var entries = List.filled(bounds[bounds.size - 1], u64(0)), next = copy bounds
  for file, prints in files {
    for print in prints {
      edit slot = next[print.key >> shift]
      entries[slot] = (u64(print.key) << 32) | u64(firsts[file] + print.at)
      slot += 1
    }
  }

  Buckets { entries, bounds, shift }
}

// Collects one pile from all the batches, sorts it, and groups it by its keys' next bits.
fn gather(batches: [Buckets], pile: Int, pile_bits: Bits) -> Buckets {
  var entries = List<u64>()
  entries.reserve_exact(batches.sum(batch => batch.group(pile).size))
  for batch in batches { entries.extend(batch.group(pile)) }
  numbers.sort_u64s(edit entries)

  bucket_bits = min(bits_to_split(entries.size, bucket_size), key_bits - pile_bits)
  shift = key_bits - pile_bits - bucket_bits
  mask = (1 << bucket_bits) - 1
  var bounds = List.filled(mask + 2, u32(0))
  for i, entry in entries {
    invariant bounds.size == mask + 2 and bounds.sum() == i

    bounds[(Int(entry >> (32 + shift)) & mask) + 1] += 1
  }

  accumulate(edit bounds)
  Buckets { entries, bounds, shift }
}

fn accumulate(edit counts: [u32]) {
  claim every j in 0..counts.size {
    counts[j] <= (old counts).sum() and every i in 0..j { counts[i] <= counts[j] }
  }

  for at in 1..counts.size {
    invariant every j in 0..counts.size {
      counts[j] == if j < at { (old counts)[..j + 1].sum() } else { (old counts)[j] }
    }

    counts[at] += counts[at - 1]
  }
}

fn Buckets.group(self, number: Int) -> [u64] { @entries[@bounds[number]..@bounds[number + 1]] }

pub fn Postings.find(self, key: Key) -> Positions {
  claim never panics

  pile = @piles[key >> (key_bits - @pile_bits)]
  near = pile.group(Int(key >> pile.shift) & (pile.bounds.size - 2))
  rest = near[near.partition_point(entry => entry >> 32 < key)..]
  Positions { entries: rest[..rest.partition_point(entry => entry >> 32 <= key)] }
}

// Where one key occurs, in ascending order.
pub type Positions { entries: [u64] }

pub fn Positions.count(self) -> Size { @entries.size }

pub fn Positions.get(self, i: Int) -> Int { u32.wrap(@entries[i]) }

// Returns the positions that are in `start..end`.
pub fn Positions.within(self, start: Int, end: Int) -> Positions {
  claim never panics

  rest = @entries[@entries.partition_point(entry => u32.wrap(entry) < start)..]
  Positions { entries: rest[..rest.partition_point(entry => u32.wrap(entry) < end)] }
}

// Returns the position in `start..end` that's nearest to `target`, or the lower of two that are.
pub fn Positions.nearest(self, target: Int, start: Int, end: Int) -> Int? {
  proved require -(1 << 48) <= target <= 1 << 48

  claim never panics
  claim if result is some(position) { start <= position < end and 0 <= position < 1 << 32 }

  if start >= end { return none }
  split = @entries.partition_point(entry => u32.wrap(entry) < target.clamp(start, end))
  has_lower = split > 0 and @get(split - 1) >= start
  has_higher = split < @count() and @get(split) < end
  if has_higher and (not has_lower or @get(split) - target < target - @get(split - 1)) {
    @get(split)
  } else if has_lower {
    @get(split - 1)
  } else {
    none
  }
}
