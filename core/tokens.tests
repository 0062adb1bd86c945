fn texts(content: Str) -> List<Text> {
  layout = Tokens(content).layout
  List.filled_by(layout.starts.size, i => copy content[layout.starts[i]..layout.ends[i]])
}

test "words and punctuation are tokens, and whitespace isn't" {
  expect texts("  if (größe_2>=10)\t\r\n") == ["if", "(", "größe_2", ">", "=", "10", ")"]
  expect texts("\u{feff}a\u{a0}b\u{3000}\u{2003}c") == ["a", "b", "c"]
  expect texts("") == [] and texts(" \n ") == []
}

test "a final newline doesn't begin another line" {
  expect Tokens("").layout.lines == []
  expect Tokens("a b\n\nc").layout.lines == [0, 2, 2]
  expect Tokens("a b\n\nc\n").layout.lines == [0, 2, 2]
}

// The plain version of `scan`, which takes one byte at a time.
fn plain_scan(content: [u8]) -> Layout {
  var layout = Layout {}, is_in_word = false
  for at, byte in content {
    if at == 0 or content[at - 1] == '\n' { layout.lines.push(u32(layout.starts.size)) }
    is_word = byte.is_letter() or byte.is_digit() or byte == '_' or byte > 127
    if is_word and is_in_word {
      layout.ends[layout.ends.size - 1] += 1
    } else if byte is not ' ' | 9..=13 {
      layout.starts.push(u32(at))
      layout.ends.push(u32(at + 1))
    }

    is_in_word = is_word
  }

  layout
}

test "the scanner agrees with a plain one" (runs: List<(u8, u8)>) {
  content = runs.flat_map(((byte, count)) => List.filled(Int(count) % 70, byte))
  expect scan(content) == plain_scan(content)
}

test "the scanner agrees with a plain one for every byte at a block's edge" {
  for byte in 0..256 {
    for filler in "a \n;".bytes {
      for size in [63, 64] {
        content = List.filled(size, filler) + [u8(byte)]
        expect scan(content) == plain_scan(content)
        expect scan(content + [filler]) == plain_scan(content + [filler])
      }
    }
  }
}

type Piece = word | long_word | accent | mark
type Gap = space | tab | newline | crlf | no_break

fn spaced(pieces: [(Piece, Gap)], is_plain: Bool) -> Text {
  var text = ""
  for (piece, gap) in pieces {
    text.add(match piece {
      :word => "x"
      :long_word => "a_very_long_name_1"
      :accent => "é"
      :mark => "("
    })

    if is_plain {
      text.add(" ")
    } else {
      text.add(match gap {
        :space => "    "
        :tab => "\t"
        :newline => "\n  "
        :crlf => "\r\n"
        :no_break => "\u{a0}"
      })
    }
  }

  text
}

test "the kind and amount of whitespace changes no hash" (pieces: List<(Piece, Gap)>) {
  (plain, varied) = (Tokens(spaced(pieces, true)), Tokens(spaced(pieces, false)))
  expect plain.sums == varied.sums and plain.digest == varied.digest
}

test "every byte of a word counts, wherever the word is in the file" {
  for size in 1..=25 {
    word = List.filled(size, u8('a'))
    expect Tokens(word).digest == Tokens(concat([" ", word, "         "])).digest
    for at in 0..size {
      var other = copy word
      other[at] = 'b'
      expect Tokens(other).sums != Tokens(word).sums and Tokens(other).digest != Tokens(word).digest
    }
  }
}

test "a run's hash depends on its tokens and their order, and not on what comes before" {
  (tokens, three) = (Tokens("a b c ; a b c ; b a c"), RunHasher(3))
  expect three.hash(tokens, 0) == three.hash(tokens, 4)
  expect three.hash(tokens, 0) != three.hash(tokens, 8)
}

test "a run of any length has the same hash wherever it is" (
  before: List<(Piece, Gap)>,
  run: List<(Piece, Gap)>,
) {
  (hasher, alone) = (RunHasher(run.size), Tokens(spaced(run, true)))
  expect hasher.hash(Tokens(spaced(before + run, false)), before.size) == hasher.hash(alone, 0)
}
