// The kinds of edit that a trial makes around a comment.
import random
import /support/documents { Document }

// A block is the commented lines, with this many more on each side.
const block_margin = 8

// These have more tokens than a mark may drift.
const added_line_count = 20

// Some bytes of a line.
pub data Columns { start: Int, end: Int }

// Where a comment is: on whole lines, or on a selection within one. Lines count from 0 here, and
// `end` is excluded.
pub data Spot { document: Int, start: Int, end: Int, selection: Columns? = none }

fn Spot.moved_by(self, count: Int) -> Spot {
  Spot { ..self, start: @start + count, end: @end + count }
}

// A trial makes these in order, and they all draw from one generator. So add a new one last, since
// reordering them, or changing what one draws, changes the rates that limits.stet was set by.
pub type Edit =
  | reindent
  | add_header
  | edit_nearby
  | edit_word
  | rewrite_line
  | rename
  | move_block
  | delete_lines
  | delete_block
  | add_above
  | add_below
  | swap
  | delete_neighbor
  | word_add_header
  | word_rename
  | delete_2
  | delete_3
  | delete_5
  | delete_9
  | word_delete_line
  | swap_functions
  | copy_function
  | word_wrap

// What a comment has to be on.
pub type Subject = any_lines | function_lines | words

pub table subject_of(kind: Edit) -> Subject {
  :swap_functions or :copy_function => :function_lines
  :word_add_header or :word_rename or :word_wrap or :word_delete_line => :words
  else                              => :any_lines
}

// Returns a comment on `size` lines, or on up to that many words of one line, if the draw suits.
pub fn choose(
  documents: [Document],
  document: Int,
  subject: Subject,
  size: Int,
  edit rng: random.Rng,
) -> Spot? {
  lines = documents[document].lines
  match subject {
    :any_lines => choose_lines(lines, Spot { document, start: 0, end: lines.size }, size, edit rng)
    :function_lines => {
      (start, end) = try rng.choice(functions(lines))
      choose_lines(lines, Spot { document, start, end }, size, edit rng)
    }
    :words => {
      line = try choose_lines(lines, Spot { document, start: 0, end: lines.size }, 1, edit rng)
      words = words_of(lines[line.start])
      if words.is_empty() { return none }
      chosen = words[rng.below(words.size)..].first_items(size)
      Spot {
        ..line,
        selection: Columns { start: chosen[0].start, end: chosen[chosen.size - 1].end },
      }
    }
  }
}

fn choose_lines(lines: [Text], within: Spot, count: Int, edit rng: random.Rng) -> Spot? {
  if within.end - within.start < count { return none }
  start = within.start + rng.below(within.end - within.start - count + 1)
  end = start + count
  if lines[start].is_blank() or lines[end - 1].is_blank() { return none }
  Spot { ..within, start, end }
}

// Returns where each of Go's functions starts and ends.
fn functions(lines: [Text]) -> List<(Int, Int)> {
  var found = List<(Int, Int)>(), start: Int? = none
  for i, line in lines {
    if line.starts_with("func ") {
      start = if line.ends_with("\{") { i } else { none }
    }

    is_last = line == "}" and (i + 1 == lines.size or lines[i + 1].is_blank())
    if is_last and start.take() is some(first) { found.push((first, i + 1)) }
  }

  found
}

const separators = ascii_set_where(c => not (c.is_letter() or c.is_digit() or c == '_'))

fn words_of(line: Str) -> List<Columns> {
  var words = List<Columns>(), start = 0
  for word in line.split_in(separators) {
    if not word.is_empty() { words.push(Columns { start, end: start + word.size }) }
    start += word.size + 1
  }

  words
}

// Makes an edit, and returns where the comment belongs afterward.
pub fn apply(
  kind: Edit,
  edit documents: List<Document>,
  comment: Spot,
  edit rng: random.Rng,
) -> Spot? {
  edit lines = documents[comment.document].lines
  (top, bottom) =
    (max(comment.start - block_margin, 0), min(comment.end + block_margin, lines.size))
  match kind {
    :reindent => for edit line in lines { line = "  {line.trim()}" }
    :add_header | :word_add_header => {
      lines.insert(0, new_line(edit rng))
      return comment.moved_by(1)
    }
    :edit_nearby => {
      if bottom > comment.end {
        lines[rng.between(comment.end, bottom - 1)] = new_line(edit rng)
      }

      if top < comment.start {
        lines[rng.between(top, comment.start - 1)] = new_line(edit rng)
      }

      lines.insert(rng.between(comment.end, bottom), new_line(edit rng))
      lines.insert(rng.between(top, comment.start), new_line(edit rng))
      return comment.moved_by(1)
    }
    :edit_word => {
      word = pick_word(lines[comment.start], edit rng)
      lines[comment.start] = lines[comment.start].replace(word, "{word}_new, 0")
    }
    :rewrite_line => lines[comment.start] = new_line(edit rng)
    :rename => {
      word = pick_word(lines[comment.start], edit rng)
      for edit line in lines { line = line.replace(word, "{word}_new") }
    }
    :move_block => {
      block = copy lines[top..bottom]
      lines.remove_range(top, bottom)
      documents.push(Document { path: "moved/{comment.document}", lines: block })
      return Spot {
        document: documents.size - 1,
        start: comment.start - top,
        end: comment.end - top,
      }
    }
    :delete_lines | :word_delete_line => return delete_around(edit lines, comment, 0, 0)
    :delete_2 => return delete_around(edit lines, comment, 0, 1)
    :delete_3 => return delete_around(edit lines, comment, 1, 1)
    :delete_5 => return delete_around(edit lines, comment, 2, 2)
    :delete_9 => return delete_around(edit lines, comment, 4, 4)
    :delete_block => return delete_around(edit lines, comment, block_margin, block_margin)
    :add_above => {
      lines.replace_range(comment.start, comment.start, added_lines(edit rng))
      return comment.moved_by(added_line_count)
    }
    :add_below => lines.replace_range(comment.end, comment.end, added_lines(edit rng))
    :swap => return swap_with_neighbor(edit lines, comment, edit rng)
    :delete_neighbor => return delete_neighbor(edit lines, comment, edit rng)
    :swap_functions => return swap_functions(edit lines, comment, edit rng)
    :copy_function => copy_function(edit lines, comment, edit rng)
    :word_rename => return surround(edit lines[comment.start], comment, "", "_new")
    :word_wrap => return surround(edit lines[comment.start], comment, "uint64(", ")")
  }

  comment
}

// Deletes the commented lines and some on each side, so the comment belongs nowhere.
fn delete_around(edit lines: List<Text>, comment: Spot, above: Int, below: Int) -> Spot? {
  lines.remove_range(max(comment.start - above, 0), min(comment.end + below, lines.size))
  none
}

// Deletes the nearest line above or below that isn't blank, if there is one.
fn delete_neighbor(edit lines: List<Text>, comment: Spot, edit rng: random.Rng) -> Spot {
  if rng.chance(0.5) {
    at = lines[..comment.start].find_last_where(line => not line.is_blank()) else return comment
    lines.remove(at)
    return comment.moved_by(-1)
  }

  blanks = lines[comment.end..].find_where(line => not line.is_blank()) else return comment
  lines.remove(comment.end + blanks)
  comment
}

// Swaps the commented function with the one above or below it, if there is one.
fn swap_functions(edit lines: List<Text>, comment: Spot, edit rng: random.Rng) -> Spot {
  all = functions(lines)
  own = all.partition_point(((_, end)) => end <= comment.start)
  other = rng.choice([own - 1, own + 1].filter(i => 0 <= i < all.size)) else return comment
  ((a, b), (c, d)) = (all[min(own, other)], all[max(own, other)])
  lines.replace_range(a, d, lines[c..d] + lines[b..c] + lines[a..b])
  comment.moved_by(if own < other { d - b } else { a - c })
}

// Adds a copy just below the commented function, with a new name and an edit in the commented line.
fn copy_function(edit lines: List<Text>, comment: Spot, edit rng: random.Rng) {
  (start, end) = functions(lines).first_where(function => function.1 > comment.start)
    else panic("the comment is in a function")
  var copied = copy lines[start..end]
  edit line = copied[comment.start - start]
  line.insert(rng.choice(words_of(line))?.end else line.size, "_new")

  // A method's first parenthesis is its receiver's.
  skipped = "func (".size
  copied[0].insert(skipped + copied[0][skipped..].find_or_end('('), "Copy")
  copied.insert(0, "")
  lines.replace_range(end, end, copied)
}

fn surround(edit line: Text, comment: Spot, left: Str, right: Str) -> Spot {
  Columns { start, end } = comment.selection else panic("the comment is on words")
  line.insert(end, right)
  line.insert(start, left)
  Spot { ..comment, selection: Columns { start: start + left.size, end: end + left.size } }
}

// Swaps the commented lines with the nearest line above or below that isn't blank. There's no edit
// if that line is missing, or is the same as the one beside it.
fn swap_with_neighbor(edit lines: List<Text>, comment: Spot, edit rng: random.Rng) -> Spot {
  code = copy lines[comment.start..comment.end]
  if rng.chance(0.5) {
    at = lines[..comment.start].find_last_where(line => not line.is_blank()) else return comment
    if lines[at].trim() == code[0].trim() { return comment }
    lines.replace_range(at, comment.end, code + lines[at + 1..comment.start] + [lines[at]])
    comment.moved_by(at - comment.start)
  } else {
    blanks = lines[comment.end..].find_where(line => not line.is_blank()) else return comment
    at = comment.end + blanks
    if lines[at].trim() == code[code.size - 1].trim() { return comment }
    lines.replace_range(comment.start, at + 1, [lines[at]] + lines[comment.end..at] + code)
    comment.moved_by(blanks + 1)
  }
}

fn added_lines(edit rng: random.Rng) -> List<Text> {
  List.filled_by(added_line_count, _ => new_line(edit rng))
}

fn new_line(edit rng: random.Rng) -> Text {
  "v{rng.below(1_000_000)} = f{rng.below(1_000_000)}(x, 1)"
}

// Returns a word of a line that isn't blank, or all of it if it has only punctuation.
fn pick_word(line: Str, edit rng: random.Rng) -> Text {
  word = rng.choice(words_of(line)) else return line.trim()
  line[word.start..word.end]
}
