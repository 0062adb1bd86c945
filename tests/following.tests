// A comment that's followed stays with its own file. The numbered cases are the ticket's.
import ./helpers { describe, follow, index_of, read_hex, refund, report }

const shop = refund + report
const zeros = "0, 0,\n".repeat(200)

test "case 4: a renamed file keeps its comments, however repetitive it is" {
  after: [(Str, Str)] = [("b", zeros), ("c", zeros)]
  expect follow([("a", zeros)], 100, after, "b") == "placed b:100"

  saved_before =
    read_hex("0111ff008c010000040000006c905849c4fe51b36d1ee24a6c905809".pad_end(128, '0'))
  expect describe(index_of(after).follow(saved_before, "a", "b")) == "placed b:100"
}

test "a renamed file keeps its comments when it's reindented, and a copy has its old path" {
  (content, line) = each(("}", 1), (zeros[..], 7), (shop[..], 5))
  indented = "\n\t" + content.replace("\n", "\n\t")
  expect follow([("a", content)], line, [("a", content), ("b", indented)], "b")
    == "placed b:{line + 1}"
}

test "case 6: a comment follows its code out of its own file" {
  expect follow([("a", shop)], 5, [("a", report), ("b", refund)]) == "placed b:5"
  expect follow([("a", shop)], 5, [("b", refund)]) == "placed b:5"
}
