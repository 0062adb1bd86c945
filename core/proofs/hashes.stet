// Why every hash depends only on the text of the tokens.
part of tokens

spec fn hash_from(text: [u8], at: Int, hash: u64) -> u64 {
  require 0 <= at <= text.size
  decreases text.size - at

  if text.size - at > 8 {
    hash_from(text, at + 8, mix(hash ^ u64.wrap(little_endian(text[at..at + 8]))))
  } else {
    mix(hash.rotate_right(8) ^ u64.wrap(little_endian(text[at..])))
  }
}

pub spec fn hash_of(text: [u8]) -> u64 {
  opaque
  hash_from(text, 0, u64.wrap(text.size))
}

spec fn sum_of(words: [List<u8>], count: Int) -> u32 {
  if count <= 0 or count > words.size { return 0 }
  sum_of(words, count - 1) *% base +% u32(hash_of(words[count - 1]) >> 32)
}

pub spec fn digest_of(words: [List<u8>], count: Int) -> u64 {
  if count <= 0 or count > words.size { return 0 }
  (digest_of(words, count - 1).rotate_left(29) ^ hash_of(words[count - 1])) *% mixer
}

proof fn texts_lie_between_edges(content: [u8], limit: Int) {
  require 0 <= limit <= content.size + 1, content.size <= max_bytes

  spec starts = edges(content, :start, limit)
  spec ends = edges(content, :end, limit)
  spec words = token_texts(content, limit)
  claim words.size == starts.size and ends.size <= starts.size
  claim every i in 0..ends.size { content.slice(starts[i], ends[i]) == words[i] }
  claim if ends.size < starts.size { content.slice(starts[ends.size], limit) == words[ends.size] }

  edges_are_in_order(content, limit)
  if limit > 0 { texts_lie_between_edges(content, limit - 1) }
}

proof fn masks_word(content: [u8], at: Int, size: Int) {
  require 0 <= at, at + 8 <= content.size, 1 <= size <= 8

  claim content.load_le64(at) & (u64.max_value() >> (64 - 8 * size))
      == little_endian(content[at..at + size]) by {
    cases size
  }
}

proof fn ascii_needs_no_blanking(content: [u8]) {
  require every byte in content { byte < 128 }

  claim blanked(content) == content
}
