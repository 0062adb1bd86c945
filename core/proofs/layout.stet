// Why the model's tokens and lines are in order, and within their file.
part of tokens

proof fn edges_are_in_order(content: [u8], limit: Int) {
  require 0 <= limit <= content.size + 1, content.size <= max_bytes

  spec starts = edges(content, :start, limit)
  spec ends = edges(content, :end, limit)
  claim starts.size == ends.size + Int(not is_space(byte_at(content, limit - 1)))
  claim starts.size <= min(limit, content.size)
  claim every start in starts { start < limit }
  claim every end in ends { end < limit }
  claim every j in 0..ends.size {
    every i in 0..=j { starts[i] < ends[j] }
  }

  if limit > 0 { edges_are_in_order(content, limit - 1) }
}

proof fn breaks_are_in_order(content: [u8], limit: Int) {
  require 0 <= limit <= content.size <= max_bytes

  spec counts = breaks(content, limit)
  claim every count in counts { count <= edges(content, :start, limit).size }
  claim every j in 0..counts.size {
    every i in 0..=j { counts[i] <= counts[j] }
  }

  if limit > 0 {
    breaks_are_in_order(content, limit - 1)
    edges_are_in_order(content, limit)
  }
}

proof fn blanking_keeps_lines(content: [u8]) {
  claim count_lines(blanked(content)) == count_lines(content)

  prove every at in 0..content.size { (blanked(content)[at] == '\n') == (content[at] == '\n') }
}
