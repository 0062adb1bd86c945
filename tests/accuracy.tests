// Floors for how many comments are found, and ceilings for how many land wrongly. The code is made
// up, but has what makes real code hard: a notice in each file, stock lines and near copies.
import random
import /bench/limits { limits_for }
import /bench/trial { Trial }
import /support/documents { Document }

const notice = "// Copyright 2027 The Harbor Authors. All rights reserved."

// A few names are very common, and most are rare.
fn name(edit rng: random.Rng) -> Text { "n{rng.below(1 << rng.between(2, 12))}" }

fn statement(edit rng: random.Rng) -> List<Text> {
  (a, b, c) = (name(edit rng), name(edit rng), name(edit rng))
  match rng.below(6) {
    0 => ["if err != nil \{", "return nil, err", "}"]
    1 => ["for _, {a} := range {b} \{", "{c}.add({a})", "}"]
    2 => ["{a}, err := {b}.{c}(ctx)"]
    3 => ["{a}++"]
    else => ["{a} = {b}({c}, {rng.below(10)})"]
  }
}

fn function(edit rng: random.Rng) -> List<Text> {
  var lines: List<Text> = ["func {name(edit rng)}(ctx Context) (*{name(edit rng)}, error) \{"]
  for _ in 0..rng.between(2, 8) { lines.append(statement(edit rng)) }
  lines + ["return {name(edit rng)}, nil", "}", ""]
}

fn made_up_code() -> List<Document> {
  var rng = random.new(7), functions = List<List<Text>>()
  List.filled_by(1000, i => {
    var lines: List<Text> = [notice, "package {name(edit rng)}", ""]
    for _ in 0..3 {
      var next = function(edit rng)
      if rng.chance(0.1) and rng.choice(functions) is some(earlier) {
        next = earlier
        next.insert(rng.between(1, next.size - 2), "log({name(edit rng)})")
      }

      lines.extend(next)
      functions.push(next)
    }

    Document { path: "f{i}", lines }
  })
}

test "enough comments on one line are found, and few land wrongly" {
  set_time_limit(120s)
  var run = Trial(made_up_code(), 1)
  expect run.shortfalls(kind => limits_for(kind).one_line).join("\n") == ""
}

test "enough comments on six lines are found, and few land wrongly" {
  set_time_limit(120s)
  var run = Trial(made_up_code(), 6)
  expect run.shortfalls(kind => limits_for(kind).six_lines).join("\n") == ""
}
