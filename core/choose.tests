import ./revision { File }
import ./winnow { key_at }

fn words(prefix: Str, count: Int) -> Text { List.filled_by(count, i => "{prefix}{i}").join(" ") }

fn marks_for(text: Str, start: Int, end: Int) -> List<Mark> {
  make_anchor(
    Revision([File { path: "a", content: text }]),
    0,
    Span { start, end },
    is_on_lines: false,
  ).marks
}

test "each mark is a run at the offset that it gives, however long the code is" {
  (text, size) = (words("w", 1000), each(1, 4, 31, 32, 255, 700))
  marks = marks_for(text, 150, 150 + size)
  expect marks.size == 8
  expect marks.all(mark => key_at(Tokens(text), 150 + mark.offset(size)) == mark.key)
}

test "there are marks inside the code and on both sides of it" {
  sides = marks_for(words("w", 200), 100, 112).map(mark => side_of(mark.offset(12), 12))
  expect Side.all.all(side => sides.has(side))
}

test "rare runs are chosen over boilerplate that's nearer" {
  text = "{words("a", 50)} {"} ".repeat(10)} {words("b", 50)} {"} ".repeat(100)}"
  expect marks_for(text, 55, 56).all(mark => mark.weight > 0)
}

test "a file that's shorter than a run has no marks" {
  expect marks_for("a b c", 0, 3).is_empty() and marks_for("a b c d", 0, 1).size == 1
}
