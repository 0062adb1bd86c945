// Why whitespace at the start of a line is no part of any token.
part of model

spec fn ends_in_space(content: [u8]) -> Bool {
  is_space(byte_at(content, content.size - 1)) or is_in_wide_space(content, content.size - 1)
}

proof fn drops_indent(above: [u8], indent: [u8], rest: [u8]) {
  require above.size == 0 or above[above.size - 1] == '\n', is_whitespace(indent)

  claim tokens_of(above + indent + rest) == tokens_of(above) + tokens_of(rest)

  tokens_join(above, indent + rest)
  tokens_join(indent, rest)
  prove every n in 0..=indent.size { token_texts(blanked(indent), n) == [] }
}

proof fn tokens_join(a: [u8], b: [u8]) {
  require ends_in_space(a)

  claim tokens_of(a + b) == tokens_of(a) + tokens_of(b)

  prove every at in 0..a.size + b.size { blanked(a + b)[at] == (blanked(a) + blanked(b))[at] }

  texts_join(blanked(a), blanked(b), b.size)
}

proof fn texts_join(a: [u8], b: [u8], limit: Int) {
  require is_space(byte_at(a, a.size - 1)), 0 <= limit <= b.size

  claim token_texts(a + b, a.size + limit) == token_texts(a, a.size) + token_texts(b, limit)

  if limit > 0 { texts_join(a, b, limit - 1) }
}
