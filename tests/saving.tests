// An anchor works the same after it has been saved.
import anchors { Anchor }
import codec
import ./helpers { describe, index_of, refund, shipping }

// If this fails, anchors that users have saved would no longer work, so the format needs a new
// version.
test "an anchor that was saved by the first release still works" {
  header = "01830c001e0000000c000000a4f72e7f56ba0e16e9e7c2b5"
  marks = "4e36d36a03b3999e65fbb94642ed0176fedb6906146f0b61f242b778ec08b6684a62e56d8190ee05"
  saved = codec.from_hex(header + marks) else panic("it's hex")
  anchor = Anchor.from_bytes(saved)
  expect describe(index_of([("a", refund)]).locate(anchor)) == "placed a:5"
  expect describe(index_of([("b", shipping + refund)]).locate(anchor)) == "placed b:11"
}
