// Why the scanner's masks give the offsets that the model has.
part of tokens

// The offsets of a mask's bits below `limit`, for a block that starts at `at`.
spec fn bit_offsets(bits: u64, at: Int, limit: Int) -> [u32] {
  if limit <= 0 { return [] }
  before = bit_offsets(bits, at, limit - 1)
  if has_bit(bits, limit - 1) { before + [u32.wrap(at + limit - 1)] } else { before }
}

// Whether `left` has just those of the bits that are at `done` or above.
spec fn is_rest(left: u64, bits: u64, done: Int) -> Bool {
  0 <= done <= 64 and every k in 0..64 { has_bit(left, k) == (k >= done and has_bit(bits, k)) }
}

spec fn marks_edges(bits: u64, content: [u8], edge: Edge, at: Int) -> Bool {
  opaque
  every k in 0..64 { has_bit(bits, k) == is_edge(content, edge, at + k) }
}

proof fn lowest_bit(word: u64, k: Int) {
  require word != 0, 0 <= k < 64

  claim word.trailing_zeros() < 64 by bits
  claim if k <= word.trailing_zeros() { has_bit(word, k) == (k == word.trailing_zeros()) } by bits
  claim has_bit(word & (word - 1), k) == (k > word.trailing_zeros() and has_bit(word, k)) by bits
}

proof fn masks_to_lowest_bit(word: u64) {
  require word != 0

  claim word.trailing_zeros() < 64
    and word ^ (word - 1) == u64.max_value() >> (63 - word.trailing_zeros()) by bits
}

proof fn joins_halves(low: u32, high: u32, k: Int) {
  require 0 <= k < 64

  claim has_bit(u64(low) | (u64(high) << 32), k)
    == if k < 32 { has_bit32(low, k) } else { has_bit32(high, k - 32) } by bits
}

proof fn combines_bits(a: u64, b: u64, k: Int) {
  require 0 <= k < 64

  claim has_bit(a | b, k) == (has_bit(a, k) or has_bit(b, k)) by bits
  claim has_bit(a & ~b, k) == (has_bit(a, k) and not has_bit(b, k)) by bits
  claim has_bit(~a, k) == not has_bit(a, k) by bits
  claim has_bit(a <<% 1, k) == has_bit(a, k - 1) by bits
  claim if a <= 1 { has_bit(a, k) == (k == 0 and a == 1) } by bits
  claim a >> 63 == u64(has_bit(a, 63)) by bits
}

spec fn is_mark(byte: u8) -> Bool { not is_word(byte) and not is_space(byte) }

proof fn finds_edges(
  content: [u8],
  at: Int,
  words: u64,
  spaces: u64,
  word_carry: u64,
  mark_carry: u64,
) {
  require every k in 0..64 { has_bit(words, k) == is_word(byte_at(content, at + k)) }
  require every k in 0..64 { has_bit(spaces, k) == is_space(byte_at(content, at + k)) }
  require word_carry == u64(is_word(byte_at(content, at - 1)))
  require mark_carry == u64(is_mark(byte_at(content, at - 1)))

  spec marks = ~(words | spaces)
  spec after_word = (words <<% 1) | word_carry
  claim marks_edges((words & ~after_word) | marks, content, :start, at)
  claim marks_edges((after_word & ~words) | (marks <<% 1) | mark_carry, content, :end, at)
  claim words >> 63 == u64(is_word(byte_at(content, at + 63)))
  claim marks >> 63 == u64(is_mark(byte_at(content, at + 63)))

  prove every k in 0..64 { has_bit(marks, k) == is_mark(byte_at(content, at + k)) } by {
    combines_bits(words, spaces, k)
    combines_bits(words | spaces, 0, k)
  }

  prove every k in 0..64 {
    has_bit(after_word, k) == is_word(byte_at(content, at + k - 1))
  } by {
    combines_bits(words <<% 1, word_carry, k)
    combines_bits(words, 0, k)
    combines_bits(word_carry, 0, k)
  }

  prove every k in 0..64 {
    has_bit((words & ~after_word) | marks, k) == is_edge(content, :start, at + k)
  } by {
    combines_bits(words & ~after_word, marks, k)
    combines_bits(words, after_word, k)
  }

  prove every k in 0..64 {
    has_bit((after_word & ~words) | (marks <<% 1) | mark_carry, k) == is_edge(content, :end, at + k)
  } by {
    combines_bits((after_word & ~words) | (marks <<% 1), mark_carry, k)
    combines_bits(after_word & ~words, marks <<% 1, k)
    combines_bits(after_word, words, k)
    combines_bits(marks, 0, k)
    combines_bits(mark_carry, 0, k)
  }

  combines_bits(words, 0, 0)
  combines_bits(marks, 0, 0)
}

proof fn takes_lowest_bit(left: u64, bits: u64, done: Int) {
  require left != 0, is_rest(left, bits, done)

  spec next = left.trailing_zeros()
  claim done <= next < 64 and has_bit(bits, next)
  claim every k in done..next { not has_bit(bits, k) }
  claim is_rest(left & (left - 1), bits, next + 1)

  lowest_bit(left, 0)
  lowest_bit(left, next)
  prove every k in done..next { not has_bit(bits, k) } by { lowest_bit(left, k) }
  prove every k in 0..64 {
    has_bit(left & (left - 1), k) == (k > next and has_bit(bits, k))
  } by {
    lowest_bit(left, k)
  }
}

proof fn skips_clear_bits(bits: u64, at: Int, from: Int, to: Int) {
  require 0 <= from <= to, every k in from..to { not has_bit(bits, k) }

  claim bit_offsets(bits, at, to) == bit_offsets(bits, at, from)
}

proof fn adds_edges(bits: u64, content: [u8], edge: Edge, at: Int, limit: Int) {
  require 0 <= at, 0 <= limit <= 64, marks_edges(bits, content, edge, at)

  claim edges(content, edge, at + limit) == edges(content, edge, at) + bit_offsets(bits, at, limit)

  if limit > 0 { adds_edges(bits, content, edge, at, limit - 1) }
}

proof fn counts_low_bits(bits: u64, at: Int, last: Int) {
  require 0 <= last < 64

  claim (bits & (u64.max_value() >> (63 - last))).count_ones()
    == bit_offsets(bits, at, last + 1).size

  if last > 0 {
    counts_low_bits(bits, at, last - 1)
    prove (bits & (u64.max_value() >> (63 - last))).count_ones()
        == (bits & (u64.max_value() >> (64 - last))).count_ones() + Int(has_bit(bits, last)) by {
      cases last
    }
  } else {
    prove (bits & (u64.max_value() >> 63)).count_ones() == Int(has_bit(bits, 0)) by bits
  }
}

proof fn skips_to_break(content: [u8], from: Int, to: Int) {
  require 0 <= from <= to, every i in from..to { byte_at(content, i) != '\n' }

  claim breaks(content, to) == breaks(content, from)
}

proof fn ends_with_the_file(content: [u8], limit: Int) {
  require limit > content.size

  claim edges(content, :start, limit) == edges(content, :start, content.size)
  claim edges(content, :end, limit) == edges(content, :end, content.size + 1)
  claim breaks(content, limit) == breaks(content, content.size)

  if limit > content.size + 1 { ends_with_the_file(content, limit - 1) }
}

proof fn counts_breaks(content: [u8], limit: Int) {
  require 0 <= limit <= content.size

  claim breaks(content, limit).size == content[..limit].count_of('\n')

  if limit > 0 { counts_breaks(content, limit - 1) }
}
