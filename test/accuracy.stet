// Holds the package to the rates that README.md gives for the Go standard library. It's skipped
// without that version of Go, and tests/accuracy.tests has limits that apply everywhere.
import /bench/edits { Edit }
import /bench/trial { Limits, Trial }
import /support/go { library_or_skip }

// These leave a little room, since another patch release has other files to draw from.
table plain_limits(kind: Edit) -> Limits {
  :reindent         => Limits { least_right: 100.0, most_wrong: 0.0, most_lost: 0.0 }
  :add_header       => Limits { least_right: 82.0, most_wrong: 0.1, most_lost: 0.5, least_reached: 98.5 }
  :edit_nearby      => Limits { least_right: 69.5, most_wrong: 0.4, most_lost: 4.5, least_reached: 90.5 }
  :edit_word        => Limits { least_right: 64.5, most_wrong: 0.1, most_lost: 7.5, least_reached: 81.5 }
  :rewrite_line     => Limits { least_right: 60.5, most_wrong: 0.1, most_lost: 10.0, least_reached: 77.5 }
  :rename           => Limits { least_right: 71.0, most_wrong: 0.1, most_lost: 6.5, least_reached: 85.0 }
  :move_block       => Limits { least_right: 76.5, most_wrong: 0.1, most_lost: 1.3, least_reached: 96.0 }
  :delete_lines     => Limits { least_right: 64.0, most_wrong: 0.1, most_lost: 0.0 }
  :delete_block     => Limits { least_right: 72.5, most_wrong: 0.1, most_lost: 0.0 }
  :add_above        => Limits { least_right: 55.0, most_wrong: 0.1, most_lost: 6.5, least_reached: 89.0 }
  :add_below        => Limits { least_right: 46.5, most_wrong: 0.1, most_lost: 12.5, least_reached: 76.0 }
  :swap             => Limits { least_right: 60.0, most_wrong: 0.1, most_lost: 1.5, least_reached: 94.5 }
  :delete_neighbor  => Limits { least_right: 70.5, most_wrong: 0.1, most_lost: 1.7, least_reached: 94.5 }
  :word_add_header  => Limits { least_right: 80.5, most_wrong: 0.1, most_lost: 0.7, least_reached: 98.5 }
  :word_rename      => Limits { least_right: 78.0, most_wrong: 0.1, most_lost: 2.1, least_reached: 91.0 }
  :delete_2         => Limits { least_right: 62.0, most_wrong: 0.1, most_lost: 0.0 }
  :delete_3         => Limits { least_right: 62.0, most_wrong: 0.1, most_lost: 0.0 }
  :delete_5         => Limits { least_right: 63.5, most_wrong: 0.1, most_lost: 0.0 }
  :delete_9         => Limits { least_right: 68.5, most_wrong: 0.1, most_lost: 0.0 }
  :word_delete_line => Limits { least_right: 54.5, most_wrong: 0.1, most_lost: 0.0 }
  :swap_functions   => Limits { least_right: 69.0, most_wrong: 0.5, most_lost: 2.0, least_reached: 93.0 }
  :copy_function    => Limits { least_right: 60.0, most_wrong: 0.1, most_lost: 0.6, least_reached: 97.5 }
  :word_wrap        => Limits { least_right: 71.5, most_wrong: 0.1, most_lost: 2.8, least_reached: 91.5 }
}

table following_limits(kind: Edit) -> Limits {
  :reindent         => Limits { least_right: 100.0, most_wrong: 0.0, most_lost: 0.0 }
  :add_header       => Limits { least_right: 95.0, most_wrong: 0.1, most_lost: 0.5, least_reached: 99.0 }
  :edit_nearby      => Limits { least_right: 86.0, most_wrong: 0.4, most_lost: 2.5, least_reached: 96.0 }
  :edit_word        => Limits { least_right: 81.5, most_wrong: 0.1, most_lost: 6.5, least_reached: 88.0 }
  :rewrite_line     => Limits { least_right: 78.5, most_wrong: 0.2, most_lost: 8.0, least_reached: 85.5 }
  :rename           => Limits { least_right: 89.0, most_wrong: 0.2, most_lost: 5.0, least_reached: 92.0 }
  :move_block       => Limits { least_right: 75.0, most_wrong: 0.1, most_lost: 1.3, least_reached: 95.5 }
  :delete_lines     => Limits { least_right: 63.5, most_wrong: 0.1, most_lost: 0.0 }
  :delete_block     => Limits { least_right: 72.0, most_wrong: 0.1, most_lost: 0.0 }
  :add_above        => Limits { least_right: 70.0, most_wrong: 0.1, most_lost: 5.0, least_reached: 93.5 }
  :add_below        => Limits { least_right: 60.5, most_wrong: 0.1, most_lost: 9.5, least_reached: 87.0 }
  :swap             => Limits { least_right: 72.5, most_wrong: 0.1, most_lost: 1.0, least_reached: 97.5 }
  :delete_neighbor  => Limits { least_right: 85.5, most_wrong: 0.1, most_lost: 1.1, least_reached: 98.0 }
  :word_add_header  => Limits { least_right: 94.0, most_wrong: 0.1, most_lost: 0.7, least_reached: 99.0 }
  :word_rename      => Limits { least_right: 93.0, most_wrong: 0.1, most_lost: 1.3, least_reached: 96.0 }
  :delete_2         => Limits { least_right: 61.5, most_wrong: 0.1, most_lost: 0.0 }
  :delete_3         => Limits { least_right: 61.0, most_wrong: 0.1, most_lost: 0.0 }
  :delete_5         => Limits { least_right: 62.5, most_wrong: 0.1, most_lost: 0.0 }
  :delete_9         => Limits { least_right: 67.5, most_wrong: 0.1, most_lost: 0.0 }
  :word_delete_line => Limits { least_right: 53.5, most_wrong: 0.1, most_lost: 0.0 }
  :swap_functions   => Limits { least_right: 76.5, most_wrong: 0.4, most_lost: 1.2, least_reached: 97.0 }
  :copy_function    => Limits { least_right: 69.0, most_wrong: 0.1, most_lost: 0.5, least_reached: 99.0 }
  :word_wrap        => Limits { least_right: 87.0, most_wrong: 0.1, most_lost: 2.3, least_reached: 95.5 }
}

fn main() -> u8 {
  library = library_or_skip("go1.26") else return 0
  var run = Trial(library, 1)
  shortfalls = run.shortfalls(plain_limits, following_limits)
  for line in shortfalls { Console.print(line) }
  u8(not shortfalls.is_empty())
}
