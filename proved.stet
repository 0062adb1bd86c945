// Rules about several of the package's calls together. Its users can't import this file.
import ./anchors { File, Index }
import ./core/corpus

// Files that are accepted give the very same index in any order, and so the same anchors and
// outcomes.
pub proof fn file_order_is_ignored(a: [File], b: [File]) {
  require is_permutation(a, b)

  claim if Index(a) returns index { identical(Index(b), index) }

  corpus.order_is_ignored(a, b)
}
