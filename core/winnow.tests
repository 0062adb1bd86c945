// With so few words, runs often repeat and tie.
type Word = a | b | c

fn tokens_of(words: [Word]) -> Tokens { Tokens(words.map(word => "{word.name} ").join("")) }

fn all_fingerprints(tokens: Tokens) -> List<Fingerprint> { fingerprints(tokens, 0, tokens.count()) }

// The plain version hashes each run as a file of its own, and searches each window.
fn plain_fingerprints(words: [Word]) -> List<Fingerprint> {
  hashes =
    List.filled_by(max(words.size - 3, 0), at => RunHasher(4).hash(tokens_of(words[at..at + 4]), 0))
  var kept = List<Fingerprint>()
  for first in 0..max(hashes.size - 3, 1) {
    offset = hashes[first..].first_items(4).find_min_by(hash => hash) else continue
    kept.push_unique(Fingerprint {
      key: hashes[first + offset] % (1 << 28),
      at: u32(first + offset),
    })
  }

  kept
}

test "winnowing agrees with a plain version" (words: List<Word>) {
  tokens = tokens_of(words)
  expect all_fingerprints(tokens) == plain_fingerprints(words)
  expect all_fingerprints(tokens).all(print => print.key == key_at(tokens, print.at))
}

test "seven tokens keep their fingerprint wherever they're put" (
  before: List<Word>,
  code: [Word; 7],
  after: List<Word>,
) {
  [own] = all_fingerprints(tokens_of(code)) else panic("seven tokens make one window")
  moved = all_fingerprints(tokens_of(before + code.list() + after))
  expect moved.has(Fingerprint { key: own.key, at: own.at + u32(before.size) })
}

test "part of a file has only fingerprints that the whole file has" (words: List<Word>, start: u8) {
  if words.size - start < 7 { return }
  tokens = tokens_of(words)
  expect fingerprints(tokens, start, words.size).all(print => all_fingerprints(tokens).has(print))
}
