// The files that a search sees. It borrows a revision's tables, so making one costs nothing.
import ./postings { Positions, Postings }
import ./revision { Revision }
import ./source { Source }
import ./winnow { Key }

pub type Corpus {
  pub readonly sources: [Source],

  // The position of each file's first token in the revision.
  pub readonly firsts: [u32],
  postings: read Postings,
}
  claim @firsts.size == @sources.size

pub fn Corpus.whole(revision: Revision) -> Corpus {
  Corpus { sources: revision.sources, firsts: revision.firsts, postings: revision.postings }
}

// Returns where a fingerprint occurs in these files.
pub fn Corpus.find(self, key: Key) -> Positions {
  claim never panics

  @postings.find(key)
}

// Returns the file that has the token at a position.
pub fn Corpus.file_at(self, position: Size) -> Int {
  proved require @sources.size > 0

  claim 0 <= result < @sources.size

  @firsts[1..].partition_point(first => first <= position)
}
