// Winnowing: hash every run of a few tokens, and keep the smallest hash in each window of runs. The
// choice depends only on nearby tokens, so a copy of some code has the same fingerprints wherever
// it is.
import ./tokens { RunHasher, Tokens }

// Code of `run_size + window_size - 1` tokens or more always has a fingerprint of its own. Saved
// anchors depend on both numbers.
pub const run_size = 4
const window_size = 4

pub const key_bits = 28

// A run's hash without its top bits, which are mostly zeros in the smallest hash of a window.
pub type Key = u32 where it < 1 << key_bits

// A run that winnowing kept. `at` is its first token.
pub data Fingerprint { key: Key, at: u32 }

// Returns the key of the run that starts at a token, whether or not winnowing would keep it.
pub fn key_at(tokens: Tokens, at: Int) -> Key { key_of(RunHasher(run_size).hash(tokens, at)) }

// Whether a run with this key starts at a token, which needn't be in the file. The run is hashed
// afresh, since an edit beside it can stop winnowing from keeping it.
pub fn has_key(tokens: Tokens, key: Key, at: Int) -> Bool {
  0 <= at <= tokens.count() - run_size and key_at(tokens, at) == key
}

fn key_of(hash: u32) -> Key { hash & ((1 << key_bits) - 1) }

// Returns the fingerprints of the windows that lie between two tokens, in order. A tie goes to the
// first run. If there are too few runs for a window, they count as one.
pub fn fingerprints(tokens: Tokens, start: Size, end: Size) -> List<Fingerprint> {
  require start <= end <= tokens.count()

  claim never panics

  run_count = end - start - run_size + 1
  if run_count <= 0 { return [] }
  hasher = RunHasher(run_size)
  first_full = min(window_size, run_count) - 1

  // Each item has a hash above a position, so one comparison also breaks a tie.
  // The window is in separate variables, since an array would be shuffled in a vector register.
  var a = u64.max_value(), b = a, c = a, d = a, previous = a
  var kept = List.filled(run_count, Fingerprint { key: 0, at: 0 }), count = 0
  for run in 0..run_count {
    newest = (u64(hasher.hash(tokens, start + run)) << 32) | u64(start + run)
    (a, b, c, d) = (b, c, d, newest)
    if run < first_full { continue }
    smallest = min(min(a, b), min(c, d))

    // Whether it's new can't be predicted, so it's always stored and only sometimes counted.
    kept[count] = Fingerprint { key: key_of(u32(smallest >> 32)), at: u32.wrap(smallest) }
    count += Int(smallest != previous)
    previous = smallest
  }

  kept.truncate(count)
  kept.shrink_to_fit()
  kept
}
