// The ways to look for a comment, which the benchmark and the tests try in turn.
import /anchors { Anchor, Index, Outcome }

pub type Way = plain | following | following_first_format

// These use the anchor just as it's given.
pub const both_ways = [Way.following, :plain]

pub fn Way.find(self, index: Index, anchor: Anchor, old_path: Str, new_path: Str) -> Outcome {
  match self {
    :plain => index.locate(anchor)
    :following => index.follow(anchor, old_path, new_path)
    :following_first_format => index.follow(in_first_format(anchor), old_path, new_path)
  }
}

// Returns what that gives before a long list is cut.
pub fn Way.find_in_full(
  self,
  index: Index,
  anchor: Anchor,
  old_path: Str,
  new_path: Str,
) -> Outcome {
  match self {
    :plain => index.locate_in_full(anchor)
    :following => index.follow_in_full(anchor, old_path, new_path)
    :following_first_format => index.follow_in_full(in_first_format(anchor), old_path, new_path)
  }
}

// Returns the anchor that the first format would have saved for the same comment.
pub fn in_first_format(anchor: Anchor) -> Anchor {
  Anchor.from_bytes([u8(1)] + anchor.to_bytes()[1..64])
}

pub fn in_second_format(anchor: Anchor) -> Anchor {
  bytes = anchor.to_bytes()
  Anchor.from_bytes([u8(2)] + bytes[1..69] + [bytes[69] % 2])
}

pub fn describe(outcome: Outcome) -> Text {
  match outcome {
    :placed(place) => "placed {place}"
    :changed(place) => "changed {place}"
    :ambiguous(places) => "ambiguous {places.map(place => "{place}").join(" ")}"
    :gone => "gone"
  }
}
