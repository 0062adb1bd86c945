// Making an index or an anchor, and what's refused.
import anchors { File, Index, Place }
import /support/ways { both_ways }
import ./helpers { find_text, index_of, locate, on_line, shop }

test "a place has lines and bytes, without the whitespace around them" {
  index = index_of([("a", "one\n\n  two(x)\r\n  three  \n\nfour")])
  expect index.locate(index.anchor("a", 2, 5))
    == :placed(Place { path: "a", first_line: 3, last_line: 4, start: 7, end: 22 })
}

test "a comment on a blank line goes to the next code, or else the last" {
  files: [(Str, Str)] = [("a", "one\n\n\ntwo words\n\n")]
  expect locate(files, 2, 2, files) == "placed a:4"
  expect locate(files, 5, 5, files) == "placed a:4"
}

test "a range that has no code is refused" {
  index = index_of([("a", "one\ntwo\n"), ("blank", " \n"), ("empty", "")])
  expect index.anchor(each("", "b", "z"), 1, 1) fails :no_such_file
  for (first, last) in [(0, 1), (2, 1), (2, 3), (Int.min_value(), Int.max_value())] {
    expect index.anchor("a", first, last) fails :outside_file
  }

  expect index.anchor("empty", 1, 1) fails :outside_file
  expect index.anchor("blank", 1, 1) fails :blank_file
}

test "two files with one path are refused, whatever their order" {
  expect index_of([("b", "x"), ("a", "x"), ("b", "y"), ("a", "y")]) fails :duplicate_path("a")
}

test "files with 4 GiB in all are refused" {
  megabyte = List.filled(1 << 20, u8(' '))
  paths = List.filled_by(4096, i => "{i}")
  expect Index(paths.map(path => File { path, content: megabyte })) fails :too_large
}

test "files that are too large and repeat a path are refused in the same way in any order" {
  megabyte = List.filled(1 << 20, u8(' '))
  paths = List.filled_by(4095, i => "{i}")
  twins = [File { path: "z", content: megabyte }, File { path: "z", content: "" }]
  first = each(0, 1)
  files = paths.map(path => File { path, content: megabyte }) + [twins[first], twins[1 - first]]
  expect Index(files) fails :duplicate_path("z")
}

test "with no files, every comment is gone" { expect locate([("a", "x")], 1, 1, []) == "gone" }

test "only a line feed ends a line" {
  one_line = shop.replace("\n", "\r")
  expect find_text(each(both_ways), on_line([("a", shop)], 5), one_line)
    == "placed a:1 gateway.reverse(payment.token, note=reason)"
  expect on_line([("a", one_line)], 2) fails :outside_file
}
