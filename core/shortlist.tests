import random

fn on_line(line: Int) -> Place {
  Place { path: "a", first_line: line, last_line: line, start: line - 1, end: line }
}

// Shortens a list of the first `count` lines.
fn lines_left(count: Int, spared: [Int]) -> List<Int> {
  shortlist(List.filled_by(count, i => on_line(i + 1)), spared.map(on_line))
    .map(place => place.first_line)
}

test "a list of ten or fewer stays as it is" {
  count = each(0..=10)
  expect lines_left(count, [9, 2]) == List.filled_by(count, i => i + 1)
}

test "a longer one keeps its first ten, unless a later one is spared" {
  expect lines_left(each(11, 125), [3, 10, 200]) == [1, 2, 3, 4, 5, 6, 7, 8, 9, 10]
  expect lines_left(30, [30, 12, 30]) == [1, 2, 3, 4, 5, 6, 7, 8, 12, 30]
}

test "one spared place doesn't push out another" {
  expect lines_left(11, [10, 11]) == [1, 2, 3, 4, 5, 6, 7, 8, 10, 11]
}

test "it agrees with taking the spared places first, and then restoring the order" (seed: u32) {
  var rng = random.new(seed)
  lines = List.filled_by(rng.below(20), i => i + 1)
  spared = List.filled_by(rng.below(10), _ => rng.between(1, 20))
  expect lines_left(lines.size, spared)
    == lines.sorted_by(line => not spared.has(line)).first_items(10).sorted()
}
