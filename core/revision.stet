// All the files of one revision, with the tables that find code in them.
import parallel
import ./model { blanked, count_lines, edges, tokens_of }
import ./postings { Postings }
import ./source { Source }
import ./tokens { Tokens, digest_of, hash_of, hash_bytes, max_bytes }
import ./winnow { fingerprints }

// The content may be in any encoding that extends ASCII. A path is only a name, and is never
// opened.
pub data File { path: Str, content: [u8] }

pub type BadFiles = duplicate_path(Text) | too_large

BadFiles is Shown {
  fn text(self) -> Text {
    match self {
      :duplicate_path(path) => "there's more than one file named {path}"
      :too_large => "the files have 4 GiB or more in all"
    }
  }
}

pub type Revision {
  // Sorted by path, so that nothing can depend on the order in which the files were given.
  pub readonly sources: List<Source>,

  // The position of each file's first token.
  pub readonly firsts: List<u32>,
  pub readonly postings: Postings,
  by_identity: Map<u64, Int>,
}
  claim @firsts.size == @sources.size and (@firsts.size == 0 or @firsts[0] == 0)
  claim every key, file in @by_identity {
    0 <= file < @sources.size and identity(@sources[file]) == key
  }
  claim every source in @sources { @by_identity.has(identity(source)) }
  claim every j in 0..@sources.size {
    every i in 0..j { @sources[i].path < @sources[j].path }
  }

// Whether a source has a file's path, size, lines and tokens.
pub spec fn is_source_of(source: Source, file: File) -> Bool {
  source.path == file.path
    and source.tokens.size == file.content.size
    and source.tokens.layout.lines.size == count_lines(file.content)
    and source.tokens.layout.starts == edges(blanked(file.content), :start, file.content.size)
    and source.tokens.layout.ends == edges(blanked(file.content), :end, file.content.size + 1)
    and source.tokens.stand_for(tokens_of(file.content))
}

// Whether it has a source for each of the files, and no others.
pub spec fn Revision.is_made_of(self, files: [File]) -> Bool {
  (every source in @sources {
    any file in files { is_source_of(source, file) }
  })
    and every file in files {
      any source in @sources { is_source_of(source, file) }
    }
}

pub fn Revision.new(files: [File]) -> Revision fails BadFiles {
  claim if succeeds { result.is_made_of(files) }

  of_sorted(by_path(files))
}

fn by_path(files: [File]) -> List<File> {
  claim is_permutation(result, files)
  claim every i in 1..result.size { result[i - 1].path <= result[i].path }

  files.sorted_by(file => file.path)
}

fn of_sorted(sorted: [File]) -> Revision fails BadFiles {
  proved require every i in 1..sorted.size { sorted[i - 1].path <= sorted[i].path }

  claim if succeeds or fails :too_large {
    every i in 1..sorted.size { sorted[i - 1].path != sorted[i].path }
  }

  claim if succeeds {
    result.sources.size == sorted.size
      and every i, file in sorted { is_source_of(result.sources[i], file) }
  }

  // Paths are checked first, since files with one path are still in the caller's order.
  for i in 1..sorted.size {
    if sorted[i - 1].path == sorted[i].path { fail :duplicate_path(sorted[i].path) }
  }

  var total_size = 0
  for file in sorted {
    total_size += file.content.size
    if total_size > max_bytes { fail :too_large }
  }

  sources = parallel.map(sorted, source_of)

  var firsts = List<u32>(), by_identity = Map<u64, Int>(), position = 0
  for file, source in sources {
    invariant firsts.size == file and if file == 0 { position == 0 } else { firsts[0] == 0 }

    firsts.push(u32(position))
    by_identity[identity(source)] = file
    position += source.tokens.count()
  }

  prints = parallel.map(sources, source => fingerprints(source.tokens, 0, source.tokens.count()))
  postings = Postings(prints, firsts)
  Revision { sources, firsts, postings, by_identity }
}

fn source_of(file: File) -> Source {
  claim is_source_of(result, file)

  Source { path: file.path, tokens: Tokens(file.content) }
}

// A hash of a file's path and tokens, which only a change of whitespace leaves alone.
pub fn identity(source: Source) -> u64 { identity_at(source.path, source.tokens) }

pub fn identity_at(path: Str, tokens: Tokens) -> u64 { hash_bytes(path) ^ tokens.digest }

// The same hash, from the file itself.
pub spec fn identity_of(file: File) -> u64 {
  words = tokens_of(file.content)
  (if file.path.size == 0 { 0 } else { hash_of(file.path) }) ^ digest_of(words, words.size)
}

pub fn Revision.find_identity(self, wanted: u64) -> Int? {
  claim if result is some(file) {
    0 <= file < @sources.size and identity(@sources[file]) == wanted
  }

  claim if result is none {
    every source in @sources { identity(source) != wanted }
  }

  @by_identity.get(wanted)
}

pub fn Revision.find_path(self, path: Str) -> Int? {
  claim every file, source in @sources { (source.path == path) == (result == file) }

  file = @sources.partition_point(source => source.path < path)
  if (try @sources.get(file)).path == path { file } else { none }
}

// If some files are accepted, they're accepted in any order, and give the very same revision.
// If they're too large in one order, they are in all.
pub proof fn order_is_ignored(a: [File], b: [File]) {
  require is_permutation(a, b)

  claim if Revision(a) returns revision { identical(Revision(b), revision) }
  claim if Revision(a) fails :too_large { Revision(b) fails :too_large }

  if Revision(a) returns _ or Revision(a) fails :too_large {
    prove is_permutation(by_path(b), by_path(a))
  }
}
