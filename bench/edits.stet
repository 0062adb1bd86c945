// The kinds of edit that a trial makes around a comment.
import random

// A block is the commented lines, with this many more on each side.
const block_margin = 8

// These have more tokens than a mark may drift.
const added_line_count = 20

pub data Document { path: Text, lines: List<Text> }

// Lines count from 0 here, and `end` is excluded.
pub data Lines { document: Int, start: Int, end: Int }

fn Lines.moved_by(self, count: Int) -> Lines {
  Lines { ..self, start: @start + count, end: @end + count }
}

pub type Edit =
  | reindent
  | add_header
  | edit_nearby
  | edit_word
  | rewrite_line
  | rename
  | move_block
  | delete_lines
  | delete_block
  | add_above
  | add_below
  | swap

// Makes an edit, and returns where the comment belongs afterward.
pub fn apply(
  kind: Edit,
  edit documents: List<Document>,
  comment: Lines,
  edit rng: random.Rng,
) -> Lines? {
  edit lines = documents[comment.document].lines
  (top, bottom) =
    (max(comment.start - block_margin, 0), min(comment.end + block_margin, lines.size))
  match kind {
    :reindent => for edit line in lines { line = "  {line.trim()}" }
    :add_header => {
      lines.insert(0, new_line(edit rng))
      return comment.moved_by(1)
    }
    :edit_nearby => {
      if bottom > comment.end {
        lines[rng.between(comment.end, bottom - 1)] = new_line(edit rng)
      }

      if top < comment.start {
        lines[rng.between(top, comment.start - 1)] = new_line(edit rng)
      }

      lines.insert(rng.between(comment.end, bottom), new_line(edit rng))
      lines.insert(rng.between(top, comment.start), new_line(edit rng))
      return comment.moved_by(1)
    }
    :edit_word => {
      word = pick_word(lines[comment.start], edit rng)
      lines[comment.start] = lines[comment.start].replace(word, "{word}_new, 0")
    }
    :rewrite_line => lines[comment.start] = new_line(edit rng)
    :rename => {
      word = pick_word(lines[comment.start], edit rng)
      for edit line in lines { line = line.replace(word, "{word}_new") }
    }
    :move_block => {
      block = copy lines[top..bottom]
      lines.remove_range(top, bottom)
      documents.push(Document { path: "moved/{comment.document}", lines: block })
      return Lines {
        document: documents.size - 1,
        start: comment.start - top,
        end: comment.end - top,
      }
    }
    :delete_lines => {
      lines.remove_range(comment.start, comment.end)
      return none
    }
    :delete_block => {
      lines.remove_range(top, bottom)
      return none
    }
    :add_above => {
      lines.replace_range(comment.start, comment.start, added_lines(edit rng))
      return comment.moved_by(added_line_count)
    }
    :add_below => lines.replace_range(comment.end, comment.end, added_lines(edit rng))
    :swap => return swap_with_neighbor(edit lines, comment, edit rng)
  }

  comment
}

// Swaps the commented lines with the nearest line above or below that isn't blank. There's no edit
// if that line is missing, or is the same as the one beside it.
fn swap_with_neighbor(edit lines: List<Text>, comment: Lines, edit rng: random.Rng) -> Lines {
  code = copy lines[comment.start..comment.end]
  if rng.chance(0.5) {
    at = lines[..comment.start].find_last_where(line => not line.is_blank()) else return comment
    if lines[at].trim() == code[0].trim() { return comment }
    lines.replace_range(at, comment.end, code + lines[at + 1..comment.start] + [lines[at]])
    comment.moved_by(at - comment.start)
  } else {
    blanks = lines[comment.end..].find_where(line => not line.is_blank()) else return comment
    at = comment.end + blanks
    if lines[at].trim() == code[code.size - 1].trim() { return comment }
    lines.replace_range(comment.start, at + 1, [lines[at]] + lines[comment.end..at] + code)
    comment.moved_by(blanks + 1)
  }
}

fn added_lines(edit rng: random.Rng) -> List<Text> {
  List.filled_by(added_line_count, _ => new_line(edit rng))
}

fn new_line(edit rng: random.Rng) -> Text {
  "v{rng.below(1_000_000)} = f{rng.below(1_000_000)}(x, 1)"
}

const separators = ascii_set_where(c => not (c.is_letter() or c.is_digit() or c == '_'))

// Returns a word of a line that isn't blank, or all of it if it has only punctuation.
fn pick_word(line: Str, edit rng: random.Rng) -> Text {
  rng.choice(line.split_in(separators).filter(word => not word.is_empty())) else line.trim()
}
