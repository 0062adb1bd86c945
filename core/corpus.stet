// All the files of one revision, with the tables that find code in them.
import parallel
import ./postings { Postings }
import ./source { Source }
import ./tokens { Tokens, hash_bytes, max_bytes }
import ./winnow { fingerprints }

// The content may be in any encoding that extends ASCII. A path is only a name, and is never
// opened.
pub data File { path: Str, content: [u8] }

pub type BadFiles = duplicate_path(Text) | too_large

BadFiles is Shown {
  fn text(self) -> Text {
    match self {
      :duplicate_path(path) => "there's more than one file named {path}"
      :too_large => "the files have 4 GiB or more in all"
    }
  }
}

pub type Corpus {
  // Sorted by path, so that nothing can depend on the order in which the files were given.
  pub readonly sources: List<Source>,

  // The position of each file's first token.
  pub readonly firsts: List<u32>,
  pub readonly postings: Postings,
  by_identity: Map<u64, Int>,
}

pub fn Corpus.new(files: [File]) -> Corpus fails BadFiles { of_sorted(by_path(files)) }

fn by_path(files: [File]) -> List<File> {
  claim is_permutation(result, files)
  claim every i in 1..result.size { result[i - 1].path <= result[i].path }

  files.sorted_by(file => file.path)
}

fn of_sorted(sorted: [File]) -> Corpus fails BadFiles {
  claim if succeeds {
    every i in 1..sorted.size { sorted[i - 1].path != sorted[i].path }
  }

  var total_size = 0
  for i, file in sorted {
    if i > 0 and sorted[i - 1].path == file.path { fail :duplicate_path(file.path) }
    total_size += file.content.size
    if total_size > max_bytes { fail :too_large }
  }

  sources = parallel.map(sorted, file => Source { path: file.path, tokens: Tokens(file.content) })

  var firsts = List<u32>(), by_identity = Map<u64, Int>(), position = 0
  for file, source in sources {
    firsts.push(u32(position))
    by_identity[identity(source)] = file
    position += source.tokens.count()
  }

  prints = parallel.map(sources, source => fingerprints(source.tokens, 0, source.tokens.count()))
  postings = Postings(prints, firsts)
  Corpus { sources, firsts, postings, by_identity }
}

// A hash of a file's path and tokens, which only a change of whitespace leaves alone.
pub fn identity(source: Source) -> u64 { hash_bytes(source.path) ^ source.tokens.digest }

pub fn Corpus.find_identity(self, wanted: u64) -> Int? { @by_identity.get(wanted) }

pub fn Corpus.find_path(self, path: Str) -> Int? {
  file = @sources.partition_point(source => source.path < path)
  if (try @sources.get(file)).path == path { file } else { none }
}

// Returns the file that has the token at a position.
pub fn Corpus.file_at(self, position: Int) -> Int {
  @firsts.partition_point(first => first <= position) - 1
}

// If some files are accepted, they're accepted in any order, and give the very same corpus.
pub proof fn order_is_ignored(a: [File], b: [File]) {
  require is_permutation(a, b)

  claim if Corpus(a) returns corpus { identical(Corpus(b), corpus) }

  if Corpus(a) returns _ {
    prove is_permutation(by_path(b), by_path(a))
    permutation_sorted(by_path(b), by_path(a), (x, y) => x.path < y.path)
  }
}
