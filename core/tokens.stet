// Splits a file into tokens, in a way that suits any language. A token is a word (a run of letters,
// digits, underscores and bytes outside ASCII) or one byte of punctuation. Whitespace only
// separates tokens, so nothing that's worked out from their hashes can depend on indentation.
part proofs/hashes, proofs/layout, proofs/scan

import ./model {
  Edge, blanked, breaks, byte_at, count_lines, edges, is_edge, is_space, is_word, token_texts,
  tokens_of, wide_space_size,
}

// Saved anchors hold hashes that come from these numbers, so changing one needs a new format.
const base: u32 = 0x9e37_79b5
const mixer: u64 = 0x9e37_79b9_7f4a_7c15

const block_size = 64

// Offsets are stored in 32 bits.
pub const max_bytes = 0xffff_ffff

// A file has under 2^32 tokens, but an estimate can be a few files' lengths outside it.
type SpanEdge = Int where -(1 << 40) <= it <= 1 << 40

// The tokens from `start` up to `end`, counted from the top of a file.
pub data Span { start: SpanEdge, end: SpanEdge }

pub fn Span.size(self) -> Int { @end - @start }

pub fn Span.overlaps(self, other: Span) -> Bool { @start < other.end and other.start < @end }

pub type Tokens {
  pub readonly layout: Layout,

  // Item i is a polynomial hash of the first i tokens, so any run's hash takes one multiplication.
  sums: List<u32>,

  // A hash of all the tokens.
  pub readonly digest: u64,

  // The file's size in bytes.
  pub readonly size: Size,
}
  claim @sums.size == @layout.starts.size + 1 and @layout.ends.size == @layout.starts.size
  claim @layout.starts.size <= @size <= max_bytes

  // Any run of tokens has some bytes, which are within the file.
  claim every j in 0..@layout.ends.size {
    every i in 0..=j { @layout.starts[i] < @layout.ends[j] }
  }
  claim every end in @layout.ends { end <= @size }

  // Every token is on a line, and the lines are in order.
  claim if @size > 0 { @layout.lines.size > 0 and @layout.lines[0] == 0 }
  claim every before in @layout.lines { before <= @layout.starts.size }
  claim every j in 0..@layout.lines.size {
    every i in 0..=j { @layout.lines[i] <= @layout.lines[j] }
  }

// Where a file's tokens are.
pub type Layout {
  pub readonly starts: List<u32> = [],
  pub readonly ends: List<u32> = [],

  // For each line, the number of tokens that come before it.
  pub readonly lines: List<u32> = [],
}

pub fn Tokens.new(content: [u8]) -> Tokens {
  require content.size <= max_bytes

  claim result.size == content.size and result.layout.lines.size == count_lines(content)
  claim result.stand_for(tokens_of(content))
  claim result.layout.starts == edges(blanked(content), :start, content.size)
  claim result.layout.ends == edges(blanked(content), :end, content.size + 1)

  proof blanking_keeps_lines(content)
  proof if content.is_ascii() { ascii_needs_no_blanking(content) }
  if content.is_ascii() { tokenize(content) } else { tokenize(with_ascii_spaces(content)) }
}

fn tokenize(content: [u8]) -> Tokens {
  proved require content.size <= max_bytes

  claim result.size == content.size and result.layout.lines.size == count_lines(content)
  claim result.stand_for(token_texts(content, content.size))
  claim result.layout.starts == edges(content, :start, content.size)
  claim result.layout.ends == edges(content, :end, content.size + 1)

  layout = scan(content)
  spec words = token_texts(content, content.size)
  proof {
    texts_lie_between_edges(content, content.size + 1)
    edges_are_in_order(content, content.size + 1)
    breaks_are_in_order(content, content.size)
  }

  var sums = List.filled(layout.starts.size + 1, u32(0)), sum = u32(0), digest = u64(0)
  for i, start in layout.starts {
    invariant sums.size == words.size + 1
      and sum == sum_of(words, i)
      and digest == digest_of(words, i)
    invariant every j in 0..=i { sums[j] == sum_of(words, j) }

    hash = token_hash(content, start, layout.ends[i])
    sum = sum *% base +% u32(hash >> 32)
    sums[i + 1] = sum
    digest = (digest.rotate_left(29) ^ hash) *% mixer
  }

  Tokens { layout, sums, digest, size: content.size }
}

// Whether these are the hashes of some words. That decides all of them, wherever the words were.
pub spec fn Tokens.stand_for(self, words: [List<u8>]) -> Bool {
  @sums.size == words.size + 1
    and @digest == digest_of(words, words.size)
    and every i in 0..=words.size { @sums[i] == sum_of(words, i) }
}

pub fn Tokens.count(self) -> Int { @sums.size - 1 }

// Hashes runs of one length.
pub type RunHasher { pub readonly size: Size, scale: u32 }

pub fn RunHasher.new(size: Size) -> RunHasher {
  claim result.size == size
  claim terminates

  var scale = u32(1), square = base, exponent = size
  while exponent > 0 {
    if exponent % 2 == 1 { scale = scale *% square }
    square = square *% square
    exponent /= 2
  }

  RunHasher { size, scale }
}

pub fn RunHasher.hash(self, tokens: Tokens, start: Int) -> u32 {
  tokens.sums[start + @size] -% tokens.sums[start] *% @scale
}

// Whether a run with this hash starts at a token, which needn't be in the file.
pub fn RunHasher.is_at(self, tokens: Tokens, wanted: u32, start: Int) -> Bool {
  0 <= start <= tokens.count() - @size and @hash(tokens, start) == wanted
}

// Returns where each run with this hash starts, from `first` to `last`, which needn't be in the
// file.
pub fn RunHasher.find_all(self, tokens: Tokens, wanted: u32, first: Int, last: Int) -> List<Int> {
  claim every start in result { first <= start <= last and @is_at(tokens, wanted, start) }
  claim every start in first..=last {
    if @is_at(tokens, wanted, start) { result.has(start) }
  }

  var found = List<Int>()
  for start in max(first, 0)..=min(last, tokens.count() - @size) {
    if @hash(tokens, start) == wanted { found.push(start) }
  }

  found
}

pub fn hash_bytes(bytes: [u8]) -> u64 {
  claim result == if bytes.is_empty() { 0 } else { hash_of(bytes) }

  if bytes.is_empty() { 0 } else { token_hash(bytes, 0, bytes.size) }
}

inline fn token_hash(content: [u8], start: Size, end: Size) -> u64 {
  proved require start < end <= content.size

  claim result == hash_of(content[start..end])

  spec text = content[start..end]
  var hash = u64(end - start), at = start
  while end - at > 8 {
    invariant start <= at < end and hash_from(text, at - start, hash) == hash_of(text)

    hash = mix(hash ^ content.load_le64(at))
    at += 8
  }

  proof if at + 8 <= content.size { masks_word(content, at, end - at) }
  prove text[at - start..] == content[at..end]

  // Reading past the token and masking the rest avoids a branch on its length.
  last = if at + 8 <= content.size {
    content.load_le64(at) & (u64.max_value() >> (64 - 8 * (end - at)))
  } else {
    content[at..end].load_le64_padded()
  }

  mix(hash.rotate_right(8) ^ last)
}

inline fn mix(word: u64) -> u64 { (word *% mixer) ^ word.mul_high(mixer) }

// Finds the edges of tokens and lines a block at a time, with a bit for each byte.
simd fn scan(content: [u8]) -> Layout {
  proved require content.size <= max_bytes

  claim result.starts == edges(content, :start, content.size)
  claim result.ends == edges(content, :end, content.size + 1)
  claim result.lines.size == count_lines(content)
  claim result.lines.is_prefix_of([u32(0)] + breaks(content, content.size))

  var layout = Layout {}
  var word_carry = u64(0), mark_carry = u64(0)
  layout.lines.push(0)

  // The last block always has padding, which ends the last token.
  for number in 0..content.size / block_size + 1 {
    // The blocks so far have given just the model's starts.
    invariant layout.starts == edges(content, :start, number * block_size)

    // The ends keep pace with the starts, though a word's end may be in a later block.
    invariant layout.ends == edges(content, :end, number * block_size)

    // The carries say what kind of byte came just before this block.
    invariant word_carry == u64(is_word(byte_at(content, number * block_size - 1)))
      and mark_carry == u64(is_mark(byte_at(content, number * block_size - 1)))

    at = number * block_size
    block = block_at(content, at)
    words = bits_where(block, is_word_byte)
    marks = ~(words | bits_where(block, is_space_byte))
    after_word = (words <<% 1) | word_carry
    starts = (words & ~after_word) | marks
    ends = (after_word & ~words) | (marks <<% 1) | mark_carry
    proof finds_edges(content, at, words, bits_where(block, is_space_byte), word_carry, mark_carry)
    prove marks_edges(starts, content, :start, at) and marks_edges(ends, content, :end, at)
    (word_carry, mark_carry) = (words >> 63, marks >> 63)

    newlines = bits_where(block, is_newline_byte)
    push_lines(
      edit layout.lines,
      layout.starts.size,
      starts,
      newlines,
      proof_only(content),
      proof_only(at),
    )
    push_offsets(edit layout.starts, at, starts)
    push_offsets(edit layout.ends, at, ends)
    proof {
      adds_edges(starts, content, :start, at, 64)
      adds_edges(ends, content, :end, at, 64)
    }
  }

  proof {
    ends_with_the_file(content, (content.size / block_size + 1) * block_size)
    counts_breaks(content, content.size)
  }

  if content.last() is none | some('\n') { layout.lines.pop() }
  layout
}

inline fn block_at(content: [u8], at: Size) -> [u8; block_size] {
  proved require at <= content.size

  claim every k in 0..64 { result[k] == byte_at(content, at + k) }

  var block = [u8(' '); block_size]
  if at + block_size <= content.size {
    block.copy_from(content[at..at + block_size])
  } else {
    block[..content.size - at].copy_from(content[at..])
  }

  block
}

inline fn bits_where(block: [u8; block_size], matches: fn(u8) -> Bool) -> u64 {
  claim every k in 0..64 { has_bit(result, k) == matches(block[k]) }

  var low = u32(0), high = u32(0)
  for k in 0..32 {
    invariant every j in 0..32 { has_bit32(low, j) == (j < k and matches(block[j])) }

    low |= if matches(block[k]) { u32(1) << k } else { 0 }
  }

  for k in 0..32 {
    invariant every j in 0..32 { has_bit32(high, j) == (j < k and matches(block[32 + j])) }

    high |= if matches(block[32 + k]) { u32(1) << k } else { 0 }
  }

  u64(low) | (u64(high) << 32)
}

inline fn push_offsets(edit offsets: List<u32>, at: Size, bits: u64) {
  claim offsets == old offsets + bit_offsets(bits, at, 64)

  var left = bits
  spec var done = 0
  while left != 0 {
    invariant is_rest(left, bits, done) and offsets == old offsets + bit_offsets(bits, at, done)

    proof { skips_clear_bits(bits, at, done, left.trailing_zeros()) }

    offsets.push(u32(at + left.trailing_zeros()))
    spec done = left.trailing_zeros() + 1
    left &= left - 1
  }

  proof { skips_clear_bits(bits, at, done, 64) }
}

// Adds the number of tokens that come before each of a block's line feeds.
inline fn push_lines(
  edit lines: List<u32>,
  earlier_tokens: Size,
  starts: u64,
  newlines: u64,
  content: ProofOnly<[u8]>,
  at: ProofOnly<Int>,
) {
  proved require at >= 0, marks_edges(starts, content, :start, at)
  proved require every k in 0..64 { has_bit(newlines, k) == (byte_at(content, at + k) == '\n') }
  proved require earlier_tokens == edges(content, :start, at).size,
    lines == [u32(0)] + breaks(content, at)

  claim lines == [u32(0)] + breaks(content, at + 64)

  var left = newlines
  spec var done = 0
  while left != 0 {
    invariant is_rest(left, newlines, done) and lines == [u32(0)] + breaks(content, at + done)

    spec next = left.trailing_zeros()
    proof {
      takes_lowest_bit(left, newlines, done)

      skips_to_break(content, at + done, at + next)
      prove left ^ (left - 1) == u64.max_value() >> (63 - next) by { masks_to_lowest_bit(left) }
      counts_low_bits(starts, at, next)
      adds_edges(starts, content, :start, at, next + 1)
    }

    lines.push(u32(earlier_tokens + (starts & (left ^ (left - 1))).count_ones()))
    spec done = next + 1
    left &= left - 1
  }

  proof { skips_to_break(content, at + done, at + 64) }
}

inline fn is_word_byte(byte: u8) -> Bool {
  claim result == is_word(byte)

  (((byte | 0x20) -% 'a') < 26) | ((byte -% '0') < 10) | (byte == '_') | (byte >= 0x80)
}

inline fn is_space_byte(byte: u8) -> Bool {
  claim result == is_space(byte)

  (byte == ' ') | ((byte -% '\t') < 5)
}

inline fn is_newline_byte(byte: u8) -> Bool { byte == '\n' }

// Overwrites Unicode's spaces and the byte order mark with ASCII spaces, which keeps every offset.
// They would otherwise be part of a word, and a change of indentation could change that word.
fn with_ascii_spaces(content: [u8]) -> List<u8> {
  claim result == blanked(content)

  var plain = copy content
  for at, byte in content {
    invariant every i in 0..content.size {
      plain[i]
        == if (i < at and wide_space_size(content, i) > 0)
            or (i - 1 < at and wide_space_size(content, i - 1) > 1)
            or (i - 2 < at and wide_space_size(content, i - 2) > 2) {
              ' '
            } else {
              content[i]
            }
    }

    if byte >= 0xc2 { plain[at..at + wide_space_at(content, at)].fill(' ') }
  }

  plain
}

// Returns the size of the space that starts at an offset, or 0 if none does.
fn wide_space_at(content: [u8], at: Size) -> Size {
  claim result == wide_space_size(content, at)

  if content.decode_char(at) is some((char, size)) and is_wide_space(char) { size } else { 0 }
}

fn is_wide_space(char: Char) -> Bool {
  Int(char) is 0xa0 | 0x1680 | 0x2000..=0x200a | 0x202f | 0x205f | 0x3000 | 0xfeff
}
