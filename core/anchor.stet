// What's remembered about a comment's code. It holds hashes and counts, and none of the code.

pub type Anchor {
  // The identity of the file that it was made in.
  internal home: u64,

  // Which of that file's tokens the comment is on, and their hash.
  internal start: u32,
  internal size: u32 where it > 0,
  internal digest: u32,
}

pub Anchor is Equal
