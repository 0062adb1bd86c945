// A comment that's followed stays with its own file.
import /support/ways { describe }
import ./helpers {
  find, follow, index_of, locate, on_line, read_hex, refund, report, shipping, shop,
}

const edited = shop.replace("note=", "why=")
const with_import = "import os\n" + shop
const line_5 = "gateway.reverse(payment.token, note=reason)\n"
const zeros = "0, 0,\n".repeat(200)

const numbers = List.filled_by(100, i => "{i}")

fn in_100_files(content: Str) -> List<(Str, Str)> { numbers.map(path => (path[..], content)) }

const twins: [(Str, Str)] = [("a", shop), ("v", shop)]

test "copies in other files, old or new, don't rival a line that's untouched" {
  added = in_100_files(shop)[..each(0, 100)].list()
  after: List<(Str, Str)> = [("a", with_import), ("v", shop)] + added
  expect follow(twins, 5, after) == "placed a:6"
  expect locate(twins, 5, 5, after).starts_with("ambiguous")
}

test "edited code is changed in its own file, whether or not its twin is left" {
  expect follow(twins, 5, [("a", edited), ("v", shop)]) == "changed a:5"
  expect follow(twins, 5, [("a", edited)]) == "changed a:5"
  expect locate(twins, 5, 5, [("a", edited), ("v", shop)]) == "ambiguous v:5 a:5"
  expect locate(twins, 5, 5, [("a", edited)]) == "gone"
}

test "up to 63 old copies don't weaken the own file, and more make it boilerplate" {
  (count, expected) = each((63, "placed a:6"), (64, "ambiguous a:6"))
  before: List<(Str, Str)> = [("a", shop)] + in_100_files(shop)[..count]
  expect follow(before, 5, [("a", with_import)]) == expected
}

test "a line that moves alone is placed, even if it's become boilerplate in other files" {
  after: List<(Str, Str)> = [("a", shipping + line_5 + shipping)] + in_100_files(line_5)
  expect follow([("a", shop)], 5, after) == "placed a:7"
}

test "similar code in the own file doesn't inherit a comment" {
  similar = refund.replace("reverse", "void")
  expect follow([("a", refund + shipping + similar)], 5, [("a", shipping + similar)]) == "gone"
}

test "if the code is copied and the original is edited, both are offered" {
  after: [(Str, Str)] = [("a", edited), ("b", shop)]
  expect follow([("a", shop)], 5, after) == "ambiguous a:5 b:5"
  expect locate([("a", shop)], 5, 5, after) == "placed b:5"
}

test "edited code is changed in its own file, unless just one other has it intact" {
  expect follow([("a", shop)], 5, [("a", edited), ("b", edited)]) == "changed a:5"
  expect follow([("a", shop)], 5, [("a", edited), ("b", shop), ("c", shop)]) == "changed a:5"
}

test "a renamed file keeps its comments, however repetitive it is" {
  after: [(Str, Str)] = [("b", zeros), ("c", zeros)]
  expect follow([("a", zeros)], 100, after, "b") == "placed b:100"

  saved_before =
    read_hex("0111ff008c010000040000006c905849c4fe51b36d1ee24a6c905809".pad_end(128, '0'))
  expect describe(index_of(after).follow(saved_before, "a", "b")) == "placed b:100"
}

test "a renamed file keeps its comments when it's reindented, and a copy has its old path" {
  (content, line) = each(("}", 1), (zeros[..], 7), (shop[..], 5))
  indented = "\n\t" + content.replace("\n", "\n\t")
  expect follow([("a", content)], line, [("a", content), ("b", indented)], "b")
    == "placed b:{line + 1}"
}

test "a comment goes with its renamed file, and not to a new one with the old path" {
  after: [(Str, Str)] = [("a", shop), ("b", with_import)]
  expect follow([("a", shop)], 5, after, "b") == "placed b:6"
  expect locate([("a", shop)], 5, 5, after) == "placed a:5"
}

test "a comment follows its code out of its own file" {
  expect follow([("a", shop)], 5, [("a", report), ("b", refund)]) == "placed b:5"
  expect follow([("a", shop)], 5, [("b", refund)]) == "placed b:5"
}

test "two copies in the own file are ambiguous, and are listed first" {
  after: [(Str, Str)] = [("a", shop + shop), ("A", shop)]
  expect follow([("a", shop)], 5, after) == "ambiguous a:5 a:16 A:5"
  expect locate([("a", shop)], 5, 5, after) == "ambiguous A:5 a:5 a:16"
}

test "a line that was boilerplate isn't placed amid unrelated code" {
  others = in_100_files(line_5)
  before: List<(Str, Str)> = [("a", shop)] + others
  after: List<(Str, Str)> = [("a", "def greet(user):\n{line_5}print(WELCOME)\n")] + others
  expect follow(before, 5, after) == "gone"
  expect find(:following_first_format, on_line(before, 5), after) == "gone"
  expect locate(before, 5, 5, after) == "gone"
}

test "a notice isn't placed in a rewritten file that has the same import" {
  notice = "# Copyright 2027 The Harbor Authors. All rights reserved.\n"
  header = notice + "from decimal import Decimal\n"
  others = in_100_files(notice)
  before: List<(Str, Str)> = [("a", header + refund)] + others
  after: List<(Str, Str)> = [("a", header + shipping)] + others[..each(0, 100)]
  expect follow(before, 1, after) == "ambiguous a:1"
  expect find(:following_first_format, on_line(before, 1), after) == "ambiguous a:1"
}

test "an anchor in the first format is followed like a new one, if its code was unique" {
  line = each(1..=11)
  after: [(Str, Str)] = [("a", each(with_import, edited, shop + shop, report)), ("b", shop)]
  expect find(:following_first_format, on_line([("a", shop)], line), after)
    == follow([("a", shop)], line, after)
}

test "an anchor in the first format is offered its own file first, if its code had a twin" {
  expect find(:following_first_format, on_line(twins, 5), [("A", shop), ("a", with_import)])
    == "ambiguous a:6 A:5"
  expect find(:following_first_format, on_line(twins, 5), [("a", edited), ("v", shop)])
    == "ambiguous a:5 v:5"
  expect find(:following_first_format, on_line(twins, 5), [("a", edited)]) == "ambiguous a:5"
}

test "an anchor in the first format doesn't go to a new copy because of similar code elsewhere" {
  before: [(Str, Str)] = [("a", shop), ("v", shop.replace("reverse", "void"))]
  after: [(Str, Str)] = [("a", shop.replace(line_5, "pass\n")), ("b", shop)]
  expect locate(before, 5, 5, after) == "placed b:5"
  expect find(:following_first_format, on_line(before, 5), after) == "ambiguous a:5 b:5"
}

// The new line ends like the one above it, so the own file alone seems to have closed the gap.
test "a place in the own file is offered first, even if only the plain way lists it" {
  replaced = shop.replace(line_5, "print(order.id)\n")
  expect follow(twins, 5, [("a", replaced)]) == "gone"
  expect locate(twins, 5, 5, [("a", replaced), ("v", shop)]) == "ambiguous v:5 a:5"
  expect follow(twins, 5, [("a", replaced), ("v", shop)]) == "ambiguous a:5 v:5"
}

test "paths are compared byte for byte" {
  after: [(Str, Str)] = [("A", with_import), ("v", with_import)]
  expect follow([("a", shop)], 5, after, "A") == "placed A:6"
  expect follow([("a", shop)], 5, after, each("a", "./A")) == "ambiguous A:6 v:6"
  expect locate([("a", shop)], 5, 5, after) == "ambiguous A:6 v:6"
}
