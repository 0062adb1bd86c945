// Why the scanner's masks give the offsets that the model has.
part of tokens

// The offsets of a mask's bits below `limit`, for a block that starts at `at`.
spec fn bit_offsets(bits: u64, at: Int, limit: Int) -> [u32] {
  if limit <= 0 { return [] }
  before = bit_offsets(bits, at, limit - 1)
  if has_bit(bits, limit - 1) { before + [u32.wrap(at + limit - 1)] } else { before }
}

// Whether `left` has just those of the bits that are at `done` or above.
spec fn is_rest(left: u64, bits: u64, done: Int) -> Bool {
  0 <= done <= 64 and every k in 0..64 { has_bit(left, k) == (k >= done and has_bit(bits, k)) }
}

spec fn marks_edges(bits: u64, content: [u8], edge: Edge, at: Int) -> Bool {
  opaque
  every k in 0..64 { has_bit(bits, k) == is_edge(content, edge, at + k) }
}

proof fn lowest_bit(word: u64, k: Int) {
  require word != 0, 0 <= k < 64

  claim word.trailing_zeros() < 64 by bits
  claim if k <= word.trailing_zeros() { has_bit(word, k) == (k == word.trailing_zeros()) } by bits
  claim has_bit(word & (word - 1), k) == (k > word.trailing_zeros() and has_bit(word, k)) by bits
}

proof fn masks_to_lowest_bit(word: u64) {
  require word != 0

  claim word.trailing_zeros() < 64
    and word ^ (word - 1) == u64.max_value() >> (63 - word.trailing_zeros()) by bits
}

spec fn is_mark(byte: u8) -> Bool { not is_word(byte) and not is_space(byte) }

proof fn finds_edges(
  content: [u8],
  at: Int,
  words: u64,
  spaces: u64,
  word_carry: u64,
  mark_carry: u64,
) {
  require every k in 0..64 { has_bit(words, k) == is_word(byte_at(content, at + k)) }
  require every k in 0..64 { has_bit(spaces, k) == is_space(byte_at(content, at + k)) }
  require word_carry == u64(is_word(byte_at(content, at - 1)))
  require mark_carry == u64(is_mark(byte_at(content, at - 1)))

  spec marks = ~(words | spaces)
  spec after_word = (words <<% 1) | word_carry
  claim marks_edges((words & ~after_word) | marks, content, :start, at)
  claim marks_edges((after_word & ~words) | (marks <<% 1) | mark_carry, content, :end, at)
  claim words >> 63 == u64(is_word(byte_at(content, at + 63)))
  claim marks >> 63 == u64(is_mark(byte_at(content, at + 63)))
}

proof fn takes_lowest_bit(left: u64, bits: u64, done: Int) {
  require left != 0, is_rest(left, bits, done)

  spec next = left.trailing_zeros()
  claim done <= next < 64 and has_bit(bits, next)
  claim every k in done..next { not has_bit(bits, k) }
  claim is_rest(left & (left - 1), bits, next + 1)

  prove every k in 0..64 {
    has_bit(left & (left - 1), k) == (k > next and has_bit(bits, k))
  } by {
    lowest_bit(left, k)
  }
}

proof fn skips_clear_bits(bits: u64, at: Int, from: Int, to: Int) {
  require 0 <= from <= to, every k in from..to { not has_bit(bits, k) }

  claim bit_offsets(bits, at, to) == bit_offsets(bits, at, from)
}

proof fn adds_edges(bits: u64, content: [u8], edge: Edge, at: Int, limit: Int) {
  require 0 <= at, 0 <= limit <= 64, marks_edges(bits, content, edge, at)

  claim edges(content, edge, at + limit) == edges(content, edge, at) + bit_offsets(bits, at, limit)

  if limit > 0 { adds_edges(bits, content, edge, at, limit - 1) }
}

proof fn counts_low_bits(bits: u64, at: Int, last: Int) {
  require 0 <= last < 64

  claim (bits & (u64.max_value() >> (63 - last))).count_ones()
    == bit_offsets(bits, at, last + 1).size

  if last > 0 { counts_low_bits(bits, at, last - 1) }
}

proof fn skips_to_break(content: [u8], from: Int, to: Int) {
  require 0 <= from <= to, every i in from..to { byte_at(content, i) != '\n' }

  claim breaks(content, to) == breaks(content, from)
}

proof fn ends_with_the_file(content: [u8], limit: Int) {
  require limit > content.size

  claim edges(content, :start, limit) == edges(content, :start, content.size)
  claim edges(content, :end, limit) == edges(content, :end, content.size + 1)
  claim breaks(content, limit) == breaks(content, content.size)

  if limit > content.size + 1 { ends_with_the_file(content, limit - 1) }
}

proof fn counts_breaks(content: [u8], limit: Int) {
  require 0 <= limit <= content.size

  claim breaks(content, limit).size == content[..limit].count_of('\n')

  if limit > 0 { counts_breaks(content, limit - 1) }
}
