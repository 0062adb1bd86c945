// Floors for how many comments are found, and ceilings for how many land wrongly. The code is made
// up, but has what makes real code hard: a notice in each file, stock lines and near copies.
import random
import /bench/edits { Edit }
import /bench/trial { Limits, Trial }
import /support/documents { Document }

const notice = "// Copyright 2027 The Harbor Authors. All rights reserved."

// A few names are very common, and most are rare.
fn name(edit rng: random.Rng) -> Text { "n{rng.below(1 << rng.between(2, 12))}" }

fn statement(edit rng: random.Rng) -> List<Text> {
  (a, b, c) = (name(edit rng), name(edit rng), name(edit rng))
  match rng.below(6) {
    0 => ["if err != nil \{", "return nil, err", "}"]
    1 => ["for _, {a} := range {b} \{", "{c}.add({a})", "}"]
    2 => ["{a}, err := {b}.{c}(ctx)"]
    3 => ["{a}++"]
    else => ["{a} = {b}({c}, {rng.below(10)})"]
  }
}

fn function(edit rng: random.Rng) -> List<Text> {
  var lines: List<Text> = ["func {name(edit rng)}(ctx Context) (*{name(edit rng)}, error) \{"]
  for _ in 0..rng.between(2, 8) { lines.append(statement(edit rng)) }
  lines + ["return {name(edit rng)}, nil", "}", ""]
}

fn made_up_code() -> List<Document> {
  var rng = random.new(7), functions = List<List<Text>>()
  List.filled_by(1000, i => {
    var lines: List<Text> = [notice, "package {name(edit rng)}", ""]
    for _ in 0..3 {
      var next = function(edit rng)
      if rng.chance(0.1) and rng.choice(functions) is some(earlier) {
        next = earlier
        next.insert(rng.between(1, next.size - 2), "log({name(edit rng)})")
      }

      lines.extend(next)
      functions.push(next)
    }

    Document { path: "f{i}", lines }
  })
}

// Nothing here is left to chance, so each limit is within a few comments of the rate today.
table one_line(kind: Edit) -> Limits {
  :reindent         => Limits { least_right: 100.0, most_wrong: 0.0, most_lost: 0.0 }
  :add_header       => Limits { least_right: 97.5, most_wrong: 0.0, most_lost: 0.2 }
  :edit_nearby      => Limits { least_right: 85.0, most_wrong: 0.7, most_lost: 4.0 }
  :edit_word        => Limits { least_right: 87.5, most_wrong: 0.2, most_lost: 4.0 }
  :rewrite_line     => Limits { least_right: 84.0, most_wrong: 0.3, most_lost: 7.0 }
  :rename           => Limits { least_right: 91.0, most_wrong: 0.2, most_lost: 1.5 }
  :move_block       => Limits { least_right: 95.5, most_wrong: 0.0, most_lost: 1.0 }
  :delete_lines     => Limits { least_right: 80.0, most_wrong: 0.0, most_lost: 0.0 }
  :delete_block     => Limits { least_right: 88.5, most_wrong: 0.0, most_lost: 0.0 }
  :add_above        => Limits { least_right: 55.5, most_wrong: 0.0, most_lost: 9.0 }
  :add_below        => Limits { least_right: 52.5, most_wrong: 0.0, most_lost: 10.5 }
  :swap             => Limits { least_right: 63.0, most_wrong: 0.0, most_lost: 0.6 }
  :delete_neighbor  => Limits { least_right: 87.5, most_wrong: 0.0, most_lost: 0.5 }
  :word_add_header  => Limits { least_right: 98.5, most_wrong: 0.0, most_lost: 0.2 }
  :word_rename      => Limits { least_right: 97.5, most_wrong: 0.0, most_lost: 0.4 }
  :delete_2         => Limits { least_right: 71.5, most_wrong: 0.0, most_lost: 0.0 }
  :delete_3         => Limits { least_right: 69.0, most_wrong: 0.0, most_lost: 0.0 }
  :delete_5         => Limits { least_right: 68.0, most_wrong: 0.0, most_lost: 0.0 }
  :delete_9         => Limits { least_right: 77.5, most_wrong: 0.0, most_lost: 0.0 }
  :word_delete_line => Limits { least_right: 78.5, most_wrong: 0.0, most_lost: 0.0 }
  :swap_functions   => Limits { least_right: 77.5, most_wrong: 0.0, most_lost: 2.0 }
  :copy_function    => Limits { least_right: 67.5, most_wrong: 0.0, most_lost: 0.2 }
  :word_wrap        => Limits { least_right: 91.5, most_wrong: 0.0, most_lost: 1.7 }
}

table six_lines(kind: Edit) -> Limits {
  :reindent         => Limits { least_right: 100.0, most_wrong: 0.0, most_lost: 0.0 }
  :add_header       => Limits { least_right: 99.0, most_wrong: 0.0, most_lost: 0.2 }
  :edit_nearby      => Limits { least_right: 96.5, most_wrong: 0.2, most_lost: 0.3 }
  :edit_word        => Limits { least_right: 92.0, most_wrong: 0.2, most_lost: 0.7 }
  :rewrite_line     => Limits { least_right: 92.0, most_wrong: 0.2, most_lost: 1.0 }
  :rename           => Limits { least_right: 91.5, most_wrong: 0.2, most_lost: 2.0 }
  :move_block       => Limits { least_right: 98.5, most_wrong: 0.0, most_lost: 0.3 }
  :delete_lines     => Limits { least_right: 93.0, most_wrong: 0.0, most_lost: 0.0 }
  :delete_block     => Limits { least_right: 95.0, most_wrong: 0.0, most_lost: 0.0 }
  :add_above        => Limits { least_right: 94.0, most_wrong: 0.0, most_lost: 0.8 }
  :add_below        => Limits { least_right: 94.0, most_wrong: 0.0, most_lost: 0.2 }
  :swap             => Limits { least_right: 95.5, most_wrong: 0.0, most_lost: 0.2 }
  :delete_neighbor  => Limits { least_right: 97.5, most_wrong: 0.0, most_lost: 0.2 }
  :word_add_header  => Limits { least_right: 98.5, most_wrong: 0.0, most_lost: 0.2 }
  :word_rename      => Limits { least_right: 96.5, most_wrong: 0.0, most_lost: 0.4 }
  :delete_2         => Limits { least_right: 93.0, most_wrong: 0.0, most_lost: 0.0 }
  :delete_3         => Limits { least_right: 93.0, most_wrong: 0.0, most_lost: 0.0 }
  :delete_5         => Limits { least_right: 93.0, most_wrong: 0.0, most_lost: 0.0 }
  :delete_9         => Limits { least_right: 93.5, most_wrong: 0.0, most_lost: 0.0 }
  :word_delete_line => Limits { least_right: 84.0, most_wrong: 0.0, most_lost: 0.0 }
  :swap_functions   => Limits { least_right: 96.0, most_wrong: 0.0, most_lost: 0.4 }
  :copy_function    => Limits { least_right: 95.5, most_wrong: 0.0, most_lost: 0.2 }
  :word_wrap        => Limits { least_right: 93.5, most_wrong: 0.0, most_lost: 1.5 }
}

table one_line_followed(kind: Edit) -> Limits {
  :reindent         => Limits { least_right: 100.0, most_wrong: 0.0, most_lost: 0.0 }
  :add_header       => Limits { least_right: 99.5, most_wrong: 0.0, most_lost: 0.2 }
  :edit_nearby      => Limits { least_right: 93.5, most_wrong: 0.3, most_lost: 1.5 }
  :edit_word        => Limits { least_right: 96.0, most_wrong: 0.2, most_lost: 3.6 }
  :rewrite_line     => Limits { least_right: 92.5, most_wrong: 0.2, most_lost: 6.5 }
  :rename           => Limits { least_right: 98.5, most_wrong: 0.2, most_lost: 1.0 }
  :move_block       => Limits { least_right: 95.5, most_wrong: 0.0, most_lost: 0.5 }
  :delete_lines     => Limits { least_right: 80.0, most_wrong: 0.0, most_lost: 0.0 }
  :delete_block     => Limits { least_right: 88.5, most_wrong: 0.0, most_lost: 0.0 }
  :add_above        => Limits { least_right: 61.5, most_wrong: 0.0, most_lost: 7.5 }
  :add_below        => Limits { least_right: 59.5, most_wrong: 0.0, most_lost: 6.5 }
  :swap             => Limits { least_right: 66.5, most_wrong: 0.0, most_lost: 0.5 }
  :delete_neighbor  => Limits { least_right: 92.5, most_wrong: 0.0, most_lost: 0.2 }
  :word_add_header  => Limits { least_right: 99.5, most_wrong: 0.0, most_lost: 0.2 }
  :word_rename      => Limits { least_right: 99.5, most_wrong: 0.0, most_lost: 0.2 }
  :delete_2         => Limits { least_right: 71.5, most_wrong: 0.0, most_lost: 0.0 }
  :delete_3         => Limits { least_right: 69.0, most_wrong: 0.0, most_lost: 0.0 }
  :delete_5         => Limits { least_right: 67.5, most_wrong: 0.0, most_lost: 0.0 }
  :delete_9         => Limits { least_right: 76.5, most_wrong: 0.0, most_lost: 0.0 }
  :word_delete_line => Limits { least_right: 78.0, most_wrong: 0.0, most_lost: 0.0 }
  :swap_functions   => Limits { least_right: 84.0, most_wrong: 0.0, most_lost: 0.7 }
  :copy_function    => Limits { least_right: 71.0, most_wrong: 0.0, most_lost: 0.2 }
  :word_wrap        => Limits { least_right: 95.5, most_wrong: 0.0, most_lost: 1.5 }
}

table six_lines_followed(kind: Edit) -> Limits {
  :reindent         => Limits { least_right: 100.0, most_wrong: 0.0, most_lost: 0.0 }
  :add_header       => Limits { least_right: 99.5, most_wrong: 0.0, most_lost: 0.2 }
  :edit_nearby      => Limits { least_right: 99.5, most_wrong: 0.2, most_lost: 0.2 }
  :edit_word        => Limits { least_right: 99.5, most_wrong: 0.2, most_lost: 0.2 }
  :rewrite_line     => Limits { least_right: 99.5, most_wrong: 0.2, most_lost: 0.5 }
  :rename           => Limits { least_right: 99.0, most_wrong: 0.2, most_lost: 0.8 }
  :move_block       => Limits { least_right: 98.5, most_wrong: 0.0, most_lost: 0.3 }
  :delete_lines     => Limits { least_right: 93.0, most_wrong: 0.0, most_lost: 0.0 }
  :delete_block     => Limits { least_right: 95.0, most_wrong: 0.0, most_lost: 0.0 }
  :add_above        => Limits { least_right: 98.5, most_wrong: 0.0, most_lost: 0.6 }
  :add_below        => Limits { least_right: 99.0, most_wrong: 0.0, most_lost: 0.2 }
  :swap             => Limits { least_right: 99.5, most_wrong: 0.0, most_lost: 0.2 }
  :delete_neighbor  => Limits { least_right: 99.5, most_wrong: 0.0, most_lost: 0.2 }
  :word_add_header  => Limits { least_right: 99.5, most_wrong: 0.0, most_lost: 0.2 }
  :word_rename      => Limits { least_right: 99.5, most_wrong: 0.0, most_lost: 0.2 }
  :delete_2         => Limits { least_right: 93.0, most_wrong: 0.0, most_lost: 0.0 }
  :delete_3         => Limits { least_right: 93.0, most_wrong: 0.0, most_lost: 0.0 }
  :delete_5         => Limits { least_right: 93.0, most_wrong: 0.0, most_lost: 0.0 }
  :delete_9         => Limits { least_right: 93.5, most_wrong: 0.0, most_lost: 0.0 }
  :word_delete_line => Limits { least_right: 83.5, most_wrong: 0.0, most_lost: 0.0 }
  :swap_functions   => Limits { least_right: 99.0, most_wrong: 0.0, most_lost: 0.2 }
  :copy_function    => Limits { least_right: 96.5, most_wrong: 0.0, most_lost: 0.2 }
  :word_wrap        => Limits { least_right: 97.0, most_wrong: 0.0, most_lost: 1.4 }
}

test "enough comments on one line are found, and few land wrongly" {
  set_time_limit(120s)
  var run = Trial(made_up_code(), 1)
  expect run.shortfalls(one_line, one_line_followed).join("\n") == ""
}

test "enough comments on six lines are found, and few land wrongly" {
  set_time_limit(120s)
  var run = Trial(made_up_code(), 6)
  expect run.shortfalls(six_lines, six_lines_followed).join("\n") == ""
}
