import ./choose { make_anchor }
import ./revision { File, Revision }

// Describes the code near some tokens of a file.
fn near(content: Str, start: Int, end: Int, is_on_lines: Bool = false) -> Nearby {
  anchor =
    make_anchor(Revision([File { path: "a", content }]), 0, tokens.Span { start, end }, is_on_lines)
  anchor.nearby() else panic("a new anchor has it")
}

fn words(prefix: Str, count: Size) -> Text { List.filled_by(count, i => "{prefix}{i} ").join("") }

test "unique code has nothing in common with the code near it" {
  unlike = Likeness { most_marks: 0, clearance: no_copy }
  expect near(words("w", 100), 50, 55)
    == Nearby { is_repeated: [false; 8], top: unlike, bottom: unlike }
}

test "the distance to a copy is rounded down to a power of two" {
  (distance, clearance) = each((1, 0), (2, 1), (7, 2), (63, 5), (64, 6), (2048, 6), (2049, no_copy))
  content = "x {words("w", distance - 1)}x"
  (first, last) = (near(content, 0, 1), near(content, distance, distance + 1))
  expect first.top.clearance == no_copy and first.bottom.clearance == clearance
  expect last.top.clearance == clearance and last.bottom.clearance == no_copy
}

test "part of a line isn't a copy of a whole one" {
  expect near("}\nf(x)}\n}", 0, 1, is_on_lines: true).bottom.clearance == 2
  expect near("}\nf(x)}", 0, 1, is_on_lines: true).bottom.clearance == no_copy
}

test "a twin has all the marks" {
  expect near(words("w", 200).repeat(2), 100, 105).is_repeated == [true; 8]
}
