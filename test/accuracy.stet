// Holds the package to the rates that bench/README.md gives for the Go standard library. It's
// skipped without that version of Go, and tests/accuracy.tests has limits that apply everywhere.
import /bench/limits { limits_for }
import /bench/trial { Trial }
import /support/go { library_or_skip }

fn main() -> u8 {
  library = library_or_skip("go1.26") else return 0
  var run = Trial(library, 1)
  shortfalls = run.shortfalls(kind => limits_for(kind).go)
  for line in shortfalls { Console.print(line) }
  u8(not shortfalls.is_empty())
}
