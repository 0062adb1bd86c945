import ./choose { make_anchor }
import ./revision { File, Revision }
import /tests/helpers { refund, report, shipping }

const code = "{refund}}\n{report}}\n"

// Says which copies of the first brace are pointed to, in files that are numbered from 0.
fn pointed_to_in(contents: [Text]) -> List<Text> {
  before = Revision([File { path: "a", content: code }])
  anchor = make_anchor(before, 0, before.sources[0].span_of_lines(7, 7), is_on_lines: true)
  paths = List.filled_by(contents.size, i => "{i}")
  after =
    Revision(List.filled_by(contents.size, i => File { path: paths[i], content: contents[i] }))
  pointed_to(Corpus.whole(after), anchor).map(place => "{place}")
}

test "each side points to the copy that it fits best" {
  expect pointed_to_in(["}\n{report}", "{refund}}\n"]) == ["1:7", "0:1"]
  expect pointed_to_in([code.replace("row.cents", "row.price"), "}\n{report}"]) == ["0:7", "1:1"]
}

test "a side that fits two copies equally points to neither" {
  expect pointed_to_in([code, code]) == []
  expect pointed_to_in([code, "{refund}}\n"]) == ["0:7"]
}

test "a side doesn't point to changed code, or to a copy amid other code" {
  expect pointed_to_in(["{refund}pass\n{report}", "{shipping}}\n"]) == []
  expect pointed_to_in([]) == []
}
