// The worst rates that the tests of accuracy accept. Every pair here is in percent, and has the
// limit for following and then the one for the plain way.
import ./edits { Edit }

pub type Pair = (F64, F64)

pub data Limits {
  least_right: Pair = (0.0, 0.0),

  // A comment is reached if it's right, or has the right place listed.
  least_reached: Pair = (0.0, 0.0),
  least_gone: Pair = (0.0, 0.0),
  most_gone: Pair = (100.0, 100.0),
  most_wrong: Pair,
}

// When an edit keeps the code, a comment that's `gone` is lost. So `right` and `reached` are
// floors, and `wrong` and `lost` are ceilings.
fn kept(right: Pair, wrong: Pair, lost: Pair, reached: Pair = (0.0, 0.0)) -> Limits {
  Limits { least_right: right, least_reached: reached, most_gone: lost, most_wrong: wrong }
}

// When it deletes the code, `gone` is the best outcome, so that has the floor.
fn deleted(gone: Pair, wrong: Pair) -> Limits { Limits { least_gone: gone, most_wrong: wrong } }

// The limits for each set of comments that's tested.
pub data Samples {
  // These are for single lines of Go's library. They leave a little room, since another patch
  // release has other files to draw from.
  go: Limits,

  // These are for made-up code. Nothing there is left to chance, so each limit is within a few
  // comments of the rate today.
  one_line: Limits,
  six_lines: Limits,
}

pub table limits_for(kind: Edit) -> Samples {
  :reindent         => Samples {
    go: kept(right: (100.0, 100.0), wrong: (0.0, 0.0), lost: (0.0, 0.0)),
    one_line: kept(right: (100.0, 100.0), wrong: (0.0, 0.0), lost: (0.0, 0.0)),
    six_lines: kept(right: (100.0, 100.0), wrong: (0.0, 0.0), lost: (0.0, 0.0)),
  }
  :add_header       => Samples {
    go: kept(right: (95.0, 82.0), wrong: (0.1, 0.1), lost: (0.5, 0.5), reached: (99.0, 98.5)),
    one_line: kept(right: (99.5, 97.5), wrong: (0.0, 0.0), lost: (0.2, 0.2)),
    six_lines: kept(right: (99.5, 99.0), wrong: (0.0, 0.0), lost: (0.2, 0.2)),
  }
  :edit_nearby      => Samples {
    go: kept(right: (86.0, 69.5), wrong: (0.4, 0.4), lost: (2.5, 4.5), reached: (96.0, 90.5)),
    one_line: kept(right: (93.5, 85.0), wrong: (0.3, 0.7), lost: (1.5, 4.0)),
    six_lines: kept(right: (99.5, 96.5), wrong: (0.2, 0.2), lost: (0.2, 0.3)),
  }
  :edit_word        => Samples {
    go: kept(right: (81.5, 64.5), wrong: (0.1, 0.1), lost: (6.5, 7.5), reached: (88.0, 81.5)),
    one_line: kept(right: (96.0, 87.5), wrong: (0.2, 0.2), lost: (3.6, 4.0)),
    six_lines: kept(right: (99.5, 92.0), wrong: (0.2, 0.2), lost: (0.2, 0.7)),
  }
  :rewrite_line     => Samples {
    go: kept(right: (78.5, 60.5), wrong: (0.2, 0.1), lost: (8.0, 10.0), reached: (85.5, 77.5)),
    one_line: kept(right: (92.5, 84.0), wrong: (0.2, 0.3), lost: (6.5, 7.0)),
    six_lines: kept(right: (99.5, 92.0), wrong: (0.2, 0.2), lost: (0.5, 1.0)),
  }
  :rename           => Samples {
    go: kept(right: (89.0, 71.0), wrong: (0.2, 0.1), lost: (5.0, 6.5), reached: (92.0, 85.0)),
    one_line: kept(right: (98.5, 91.0), wrong: (0.2, 0.2), lost: (1.0, 1.5)),
    six_lines: kept(right: (99.0, 91.5), wrong: (0.2, 0.2), lost: (0.8, 2.0)),
  }
  :move_block       => Samples {
    go: kept(right: (75.0, 76.5), wrong: (0.1, 0.1), lost: (1.3, 1.3), reached: (95.5, 96.0)),
    one_line: kept(right: (95.5, 95.5), wrong: (0.0, 0.0), lost: (0.5, 1.0)),
    six_lines: kept(right: (98.5, 98.5), wrong: (0.0, 0.0), lost: (0.3, 0.3)),
  }
  :add_above        => Samples {
    go: kept(right: (70.0, 55.0), wrong: (0.1, 0.1), lost: (5.0, 6.5), reached: (93.5, 89.0)),
    one_line: kept(right: (61.5, 55.5), wrong: (0.0, 0.0), lost: (7.5, 9.0)),
    six_lines: kept(right: (98.5, 94.0), wrong: (0.0, 0.0), lost: (0.6, 0.8)),
  }
  :add_below        => Samples {
    go: kept(right: (60.5, 46.5), wrong: (0.1, 0.1), lost: (9.5, 12.5), reached: (87.0, 76.0)),
    one_line: kept(right: (59.5, 52.5), wrong: (0.0, 0.0), lost: (6.5, 10.5)),
    six_lines: kept(right: (99.0, 94.0), wrong: (0.0, 0.0), lost: (0.2, 0.2)),
  }
  :swap             => Samples {
    go: kept(right: (72.5, 60.0), wrong: (0.1, 0.1), lost: (1.0, 1.5), reached: (97.5, 94.5)),
    one_line: kept(right: (66.5, 63.0), wrong: (0.0, 0.0), lost: (0.5, 0.6)),
    six_lines: kept(right: (99.5, 95.5), wrong: (0.0, 0.0), lost: (0.2, 0.2)),
  }
  :delete_neighbor  => Samples {
    go: kept(right: (85.5, 70.5), wrong: (0.1, 0.1), lost: (1.1, 1.7), reached: (98.0, 94.5)),
    one_line: kept(right: (92.5, 87.5), wrong: (0.0, 0.0), lost: (0.2, 0.5)),
    six_lines: kept(right: (99.5, 97.5), wrong: (0.0, 0.0), lost: (0.2, 0.2)),
  }
  :word_add_header  => Samples {
    go: kept(right: (94.0, 80.5), wrong: (0.1, 0.1), lost: (0.7, 0.7), reached: (99.0, 98.5)),
    one_line: kept(right: (99.5, 98.5), wrong: (0.0, 0.0), lost: (0.2, 0.2)),
    six_lines: kept(right: (99.5, 98.5), wrong: (0.0, 0.0), lost: (0.2, 0.2)),
  }
  :word_rename      => Samples {
    go: kept(right: (93.0, 78.0), wrong: (0.1, 0.1), lost: (1.3, 2.1), reached: (96.0, 91.0)),
    one_line: kept(right: (99.5, 97.5), wrong: (0.0, 0.0), lost: (0.2, 0.4)),
    six_lines: kept(right: (99.5, 96.5), wrong: (0.0, 0.0), lost: (0.2, 0.4)),
  }
  :swap_functions   => Samples {
    go: kept(right: (76.5, 69.0), wrong: (0.4, 0.5), lost: (1.2, 2.0), reached: (97.0, 93.0)),
    one_line: kept(right: (84.0, 77.5), wrong: (0.0, 0.0), lost: (0.7, 2.0)),
    six_lines: kept(right: (99.0, 96.0), wrong: (0.0, 0.0), lost: (0.2, 0.4)),
  }
  :copy_function    => Samples {
    go: kept(right: (69.0, 60.0), wrong: (0.1, 0.1), lost: (0.5, 0.6), reached: (99.0, 97.5)),
    one_line: kept(right: (71.0, 67.5), wrong: (0.0, 0.0), lost: (0.2, 0.2)),
    six_lines: kept(right: (96.5, 95.5), wrong: (0.0, 0.0), lost: (0.2, 0.2)),
  }
  :word_wrap        => Samples {
    go: kept(right: (87.0, 71.5), wrong: (0.1, 0.1), lost: (2.3, 2.8), reached: (95.5, 91.5)),
    one_line: kept(right: (95.5, 91.5), wrong: (0.0, 0.0), lost: (1.5, 1.7)),
    six_lines: kept(right: (97.0, 93.5), wrong: (0.0, 0.0), lost: (1.4, 1.5)),
  }
  :delete_lines     => Samples {
    go: deleted(gone: (63.5, 64.0), wrong: (0.1, 0.1)),
    one_line: deleted(gone: (80.0, 80.0), wrong: (0.0, 0.0)),
    six_lines: deleted(gone: (93.0, 93.0), wrong: (0.0, 0.0)),
  }
  :delete_block     => Samples {
    go: deleted(gone: (72.0, 72.5), wrong: (0.1, 0.1)),
    one_line: deleted(gone: (88.5, 88.5), wrong: (0.0, 0.0)),
    six_lines: deleted(gone: (95.0, 95.0), wrong: (0.0, 0.0)),
  }
  :delete_2         => Samples {
    go: deleted(gone: (61.5, 62.0), wrong: (0.1, 0.1)),
    one_line: deleted(gone: (71.5, 71.5), wrong: (0.0, 0.0)),
    six_lines: deleted(gone: (93.0, 93.0), wrong: (0.0, 0.0)),
  }
  :delete_3         => Samples {
    go: deleted(gone: (61.0, 62.0), wrong: (0.1, 0.1)),
    one_line: deleted(gone: (69.0, 69.0), wrong: (0.0, 0.0)),
    six_lines: deleted(gone: (93.0, 93.0), wrong: (0.0, 0.0)),
  }
  :delete_5         => Samples {
    go: deleted(gone: (62.5, 63.5), wrong: (0.1, 0.1)),
    one_line: deleted(gone: (67.5, 68.0), wrong: (0.0, 0.0)),
    six_lines: deleted(gone: (93.0, 93.0), wrong: (0.0, 0.0)),
  }
  :delete_9         => Samples {
    go: deleted(gone: (67.5, 68.5), wrong: (0.1, 0.1)),
    one_line: deleted(gone: (76.5, 77.5), wrong: (0.0, 0.0)),
    six_lines: deleted(gone: (93.5, 93.5), wrong: (0.0, 0.0)),
  }
  :word_delete_line => Samples {
    go: deleted(gone: (53.5, 54.5), wrong: (0.1, 0.1)),
    one_line: deleted(gone: (78.0, 78.5), wrong: (0.0, 0.0)),
    six_lines: deleted(gone: (83.5, 84.0), wrong: (0.0, 0.0)),
  }
}
