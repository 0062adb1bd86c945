// An anchor works the same after it has been saved.
import codec
import /support/ways { describe, in_second_format }
import ./helpers { index_of, read_hex, refund, shipping, shop }

// If this fails, anchors that users have saved would no longer work, so the format needs a new
// version.
test "an anchor that was saved by the first release still works" {
  header = "01830c001e0000000c000000a4f72e7f56ba0e16e9e7c2b5"
  marks = "4e36d36a03b3999e65fbb94642ed0176fedb6906146f0b61f242b778ec08b6684a62e56d8190ee05"
  anchor = read_hex(header + marks)
  expect codec.hex(anchor.to_bytes()) == header + marks
  expect describe(index_of([("a", refund)]).locate(anchor)) == "placed a:5"
  expect describe(index_of([("b", shipping + refund)]).locate(anchor)) == "placed b:11"
}

test "anchors in the later formats still work, and begin like one in the first" {
  header = "83462c1e0000000c000000a4f72e7f0c8e550436bbcbb5"
  marks = "4e36d34a03b3999e45fbb94642cd0176fedb4906146f0b41f242b778cc08b6684a42e54f9124c81b"
  (second, third) = ("02{header}{marks}666666660000", "03{header}{marks}66666666001e0e02")
  made = index_of([("a", shop), ("v", shop)]).anchor("a", 5, 5)
  expect made == read_hex(third) and in_second_format(made) == read_hex(second)

  saved = each(second, third)
  anchor = read_hex(saved)
  expect codec.hex(anchor.to_bytes()) == saved
  expect describe(index_of([("b", refund), ("v", shop)]).follow(anchor, "a", "b")) == "placed b:5"
}
