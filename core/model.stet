// Says what a file's tokens and lines are, a byte at a time. Only claims use it, and it shares no
// code with the scanner that it checks.
part proofs/whitespace

pub spec fn is_space(byte: u8) -> Bool { byte == ' ' or 9 <= byte <= 13 }

pub spec fn is_word(byte: u8) -> Bool {
  'a' <= byte <= 'z' or 'A' <= byte <= 'Z' or '0' <= byte <= '9' or byte == '_' or byte >= 128
}

// A file is taken to have spaces all around it.
pub spec fn byte_at(content: [u8], at: Int) -> u8 {
  if 0 <= at < content.size { content[at] } else { ' ' }
}

// Whether the byte at an offset is in the same token as the one before it.
pub spec fn is_joined(content: [u8], at: Int) -> Bool {
  is_word(byte_at(content, at - 1)) and is_word(byte_at(content, at))
}

pub type Edge = start | end

pub spec fn is_edge(content: [u8], edge: Edge, at: Int) -> Bool {
  not is_space(byte_at(content, if edge is :start { at } else { at - 1 }))
    and not is_joined(content, at)
}

// The offsets below `limit` at which a token starts, or at which one ends.
pub spec fn edges(content: [u8], edge: Edge, limit: Int) -> [u32] {
  if limit <= 0 { return [] }
  before = edges(content, edge, limit - 1)
  if is_edge(content, edge, limit - 1) { before + [u32.wrap(limit - 1)] } else { before }
}

// For each line feed below `limit`, the number of tokens that come before it.
pub spec fn breaks(content: [u8], limit: Int) -> [u32] {
  if limit <= 0 { return [] }
  before = breaks(content, limit - 1)
  if byte_at(content, limit - 1) != '\n' { return before }
  before + [u32.wrap(edges(content, :start, limit).size)]
}

// A final line feed doesn't begin another line.
pub spec fn count_lines(content: [u8]) -> Int {
  content.count_of('\n') + Int(content.size > 0 and content[content.size - 1] != '\n')
}

// The size of the Unicode space or byte order mark that starts at an offset, or 0 if none does.
pub spec fn wide_space_size(content: [u8], at: Int) -> Int {
  (a, b, c) = (byte_at(content, at), byte_at(content, at + 1), byte_at(content, at + 2))
  if a == 0xc2 and b == 0xa0 { return 2 }
  is_wide = (a == 0xe1 and b == 0x9a and c == 0x80)
    or (a == 0xe2 and b == 0x80 and (0x80 <= c <= 0x8a or c == 0xaf))
    or (a == 0xe2 and b == 0x81 and c == 0x9f)
    or (a == 0xe3 and b == 0x80 and c == 0x80)
    or (a == 0xef and b == 0xbb and c == 0xbf)
  if is_wide { 3 } else { 0 }
}

pub spec fn is_in_wide_space(content: [u8], at: Int) -> Bool {
  wide_space_size(content, at) > 0
    or wide_space_size(content, at - 1) > 1
    or wide_space_size(content, at - 2) > 2
}

// The content with a space for each byte of those.
pub spec fn blanked(content: [u8]) -> [u8] {
  opaque

  claim result.size == content.size
  claim every at in 0..content.size {
    result[at] == if is_in_wide_space(content, at) { ' ' } else { content[at] }
  }

  range_list(0, content.size)
    .map(at => if is_in_wide_space(content, at) { u8(' ') } else { content[at] })
}

// The text of each token in the first `limit` bytes.
pub spec fn token_texts(content: [u8], limit: Int) -> List<List<u8>> {
  if limit <= 0 { return [] }
  (before, byte) = (token_texts(content, limit - 1), byte_at(content, limit - 1))
  if is_space(byte) { return before }
  if is_joined(content, limit - 1) and before.size > 0 {
    before[..before.size - 1] + [before[before.size - 1] + [byte]]
  } else {
    before + [[byte]]
  }
}

pub spec fn tokens_of(content: [u8]) -> List<List<u8>> {
  token_texts(blanked(content), content.size)
}

pub spec fn is_whitespace(content: [u8]) -> Bool {
  every at in 0..content.size { is_space(content[at]) or is_in_wide_space(content, at) }
}

// Changing one line's indentation changes no token, and so nor does changing any number of them.
pub proof fn indentation_is_ignored(above: [u8], indent: [u8], other_indent: [u8], rest: [u8]) {
  require above.size == 0 or above[above.size - 1] == '\n'
  require is_whitespace(indent), is_whitespace(other_indent)

  claim tokens_of(above + indent + rest) == tokens_of(above + other_indent + rest)

  // Both sides have just the tokens of `above` and of `rest`.
  prove tokens_of(above + indent + rest) == tokens_of(above + other_indent + rest) by {
    drops_indent(above, indent, rest)
    drops_indent(above, other_indent, rest)  // The other side goes the same way.
  }
}
