// Reindenting code never detaches a comment from it.
import ./helpers { locate, shipping }

test "a comment stays on a reindented line" {
  expect locate([("a.py", shipping)], 5, 5, [("a.py", shipping.replace("    ", "\t"))])
    == "placed a.py:5"
}

test "a comment follows its tokens when lines are rewrapped" {
  wrapped = shipping.replace("max(", "max(\n").replace("\n", "\r\n")
  expect locate([("a.py", shipping)], 2, 2, [("a.py", wrapped)]) == "placed a.py:2-3"
}

// These are the worst lines for fingerprints, since they're short and they repeat.
type Line = brace | call | word
type Indent = flush | spaces | tab | wide

fn indented(lines: [(Line, Indent)]) -> Text {
  var text = ""
  for (line, indent) in lines {
    text.add(match indent {
      :flush => ""
      :spaces => "  "
      :tab => "\t"
      :wide => "\u{3000}"
    })

    text.add(match line {
      :brace => "}\n"
      :call => "step(x, 1);\n"
      :word => "end\n"
    })
  }

  text
}

test "every comment survives any reindenting, even if its file has a twin" (
  lines: List<(Line, Indent, Indent)>,
) {
  before = indented(lines.map(line => (line.0, line.1)))
  after = indented(lines.map(line => (line.0, line.2)))
  for line in 1..=lines.size {
    expect locate([("b", before), ("a", before)], line, line, [("a", before), ("b", after)])
      == "placed b:{line}"
  }
}
