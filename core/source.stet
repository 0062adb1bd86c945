// One file of a revision, and how its tokens relate to its lines and bytes.
import ./tokens { Span, Tokens }

// A range of a file. Lines count from 1, and `last_line` is included. `start` and `end` are byte
// offsets, from the first token up to the end of the last.
pub data Place { path: Text, first_line: Int, last_line: Int, start: Int, end: Int }

Place is Shown {
  fn text(self) -> Text {
    if @first_line == @last_line {
      "{@path}:{@first_line}"
    } else {
      "{@path}:{@first_line}-{@last_line}"
    }
  }
}

pub data Source { path: Text, tokens: Tokens }

pub fn Source.line_count(self) -> Size { @tokens.layout.lines.size }

// Whether a span has some tokens, and they're all in this file.
pub spec fn Source.has(self, span: Span) -> Bool { 0 <= span.start < span.end <= @tokens.count() }

// Whether a line starts at a token, or the file ends there.
pub spec fn Source.breaks_at(self, token: Int) -> Bool {
  token == @tokens.count() or any start in @tokens.layout.lines { start == token }
}

// Whether a span is one whole line, and no other line with a token is between it and a spot's
// lines.
pub spec fn Source.is_line_near(self, spot: Span, line: Span) -> Bool {
  @has(line)
    and @breaks_at(line.start)
    and @breaks_at(line.end)
    and every start in @tokens.layout.lines {
      not (line.start < start < line.end
        or line.end < start <= spot.start
        or spot.end <= start < line.start)
    }
}

pub spec fn Source.holds(self, place: Place) -> Bool {
  place.path == @path
    and 0 <= place.start < place.end <= @tokens.size
    and 1 <= place.first_line <= place.last_line <= @line_count()
}

// Every place that the package returns is made here.
pub fn Source.place(self, span: Span) -> Place {
  require 0 <= span.start < span.end <= @tokens.count()

  claim never panics
  claim @holds(result)

  Place {
    path: @path,
    first_line: @line_of(span.start),
    last_line: @line_of(span.end - 1),
    start: @tokens.layout.starts[span.start],
    end: @tokens.layout.ends[span.end - 1],
  }
}

fn Source.line_of(self, token: Int) -> Int {
  @tokens.layout.lines.partition_point(before => before <= token)
}

// Returns how many tokens the first `lines` lines have.
fn Source.tokens_in(self, lines: Int) -> Int {
  if lines == @line_count() { @tokens.count() } else { @tokens.layout.lines[lines] }
}

// Returns the tokens of some lines. If they're blank, it's those of the next line that isn't, or
// else of the last such line.
pub fn Source.span_of_lines(self, first_line: Int, last_line: Int) -> Span {
  require 1 <= first_line <= last_line <= @line_count(), @tokens.count() > 0

  claim @has(result)

  span = Span { start: @tokens_in(first_line - 1), end: @tokens_in(last_line) }
  if span.size() > 0 { span } else { @line_around(min(span.start, @tokens.count() - 1)) }
}

// Returns the tokens that some bytes overlap. If there are none, it's the next token, or else the
// last.
pub fn Source.span_of_bytes(self, start: Int, end: Int) -> Span {
  require 0 <= start <= end <= @tokens.size, @tokens.count() > 0

  claim @has(result)

  first = min(@tokens.layout.ends.partition_point(at => at <= start), @tokens.count() - 1)
  Span { start: first, end: max(@tokens.layout.starts.partition_point(at => at < end), first + 1) }
}

fn Source.line_around(self, token: Int) -> Span {
  proved require 0 <= token < @tokens.count()

  claim 0 <= result.start <= token < result.end <= @tokens.count()

  line = @line_of(token)
  Span { start: @tokens_in(line - 1), end: @tokens_in(line) }
}

// Widens a span to the whole of its lines.
pub fn Source.widen(self, span: Span) -> Span {
  proved require @has(span)

  claim @has(result) and result.start <= span.start and span.end <= result.end
  claim (result == span) == (@breaks_at(span.start) and @breaks_at(span.end))

  Span { start: @line_around(span.start).start, end: @line_around(span.end - 1).end }
}

// Returns the lines that a span is on, and the next line on each side. Blank lines don't count.
pub fn Source.lines_near(self, span: Span) -> List<Span> {
  proved require @has(span)

  claim never panics
  claim every line: Span { result.has(line) == @is_line_near(span, line) }

  wide = @widen(span)
  (first, last) = (@line_of(max(wide.start - 1, 0)), @line_of(min(wide.end, @tokens.count() - 1)))
  prove every start in @tokens.layout.lines {
    not (wide.start < start <= span.start or span.end <= start < wide.end)
  }

  var lines = List<Span>()
  for number in first..last + 1 {
    invariant every line in lines { @is_line_near(span, line) }
    invariant every n in first..number {
      if @line(n).size() > 0 { lines.has(@line(n)) }
    }

    line = @line(number)
    prove if line.size() > 0 { wide.start <= line.end and line.start <= wide.end }
    if line.size() > 0 { lines.push(line) }
  }

  prove every line: Span {
    if @is_line_near(span, line) {
      first <= @line_of(line.start) <= last and @line(@line_of(line.start)) == line
    }
  }

  lines
}

fn Source.line(self, number: Int) -> Span {
  Span { start: @tokens_in(number - 1), end: @tokens_in(number) }
}

// Moves each edge of an estimated span to the nearest edge of a line. The result may be empty.
pub fn Source.snap(self, span: Span) -> Span {
  proved require @has(span)

  claim 0 <= result.start <= @tokens.count() and 0 <= result.end <= @tokens.count()

  (first, last) = (@line_around(span.start), @line_around(span.end - 1))
  Span {
    start: if span.start - first.start <= first.end - span.start { first.start } else { first.end },
    end: if last.end - span.end <= span.end - last.start { last.end } else { last.start },
  }
}
