// The files that a search sees: all of a revision, or one of its files alone. It borrows the
// revision's tables, so making one costs nothing.
import ./postings { Positions, Postings }
import ./revision { Revision }
import ./source { Source }
import ./winnow { Key }

pub type Corpus {
  pub readonly sources: [Source],

  // The position of each file's first token in the revision.
  pub readonly firsts: [u32],
  postings: read Postings,

  // Whether it's one file, and the rest of the revision is hidden.
  pub readonly is_alone: Bool,
}
  claim @firsts.size == @sources.size and (not @is_alone or @sources.size == 1)

pub fn Corpus.whole(revision: Revision) -> Corpus {
  Corpus {
    sources: revision.sources,
    firsts: revision.firsts,
    postings: revision.postings,
    is_alone: false,
  }
}

// The file is number 0 in the result.
pub fn Corpus.alone(revision: Revision, file: Int) -> Corpus {
  proved require 0 <= file < revision.sources.size

  Corpus {
    sources: revision.sources[file..file + 1],
    firsts: revision.firsts[file..file + 1],
    postings: revision.postings,
    is_alone: true,
  }
}

// Returns where a fingerprint occurs in these files.
pub fn Corpus.find(self, key: Key) -> Positions {
  claim never panics

  all = @postings.find(key)
  if @is_alone {
    all.within(@firsts[0], @firsts[0] + @sources[0].tokens.count())
  } else {
    all
  }
}

// Returns the file that has the token at a position.
pub fn Corpus.file_at(self, position: Size) -> Int {
  proved require @sources.size > 0

  claim 0 <= result < @sources.size

  @firsts[1..].partition_point(first => first <= position)
}
