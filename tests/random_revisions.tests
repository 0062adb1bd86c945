// Tries the package's rules on random revisions. They're made of few words, so they're full of
// repeats, near copies and tiny files.
import random
import /anchors { Anchor, Index, Outcome, Place }
import /support/documents { Document, index_documents }
import /support/ways { Way, describe }

// Whether they have the same path and tokens.
fn Document.is_like(self, other: Document) -> Bool {
  @path == other.path and @content().words().list() == other.content().words().list()
}

// Spaces separate all the tokens, so these tests can find them without the package's help.
fn random_line(edit rng: random.Rng, vocabulary: Int) -> Text {
  List
    .filled_by(rng.below(7), _ => if rng.chance(0.3) { "}" } else { "w{rng.below(vocabulary)}" })
    .join(" ")
}

// Returns a revision, and another that was made from it by replacing, moving and copying lines.
fn revisions(edit rng: random.Rng) -> (List<Document>, List<Document>) {
  vocabulary = [1, 4, 1000][rng.below(3)]
  before = List.filled_by(rng.between(1, 4), i => Document {
    path: "f{i}",
    lines: List.filled_by(rng.below(30), _ => random_line(edit rng, vocabulary)),
  })

  var after = copy before
  for _ in 0..rng.below(8) {
    edit from = after[rng.below(before.size)].lines
    start = rng.between(0, from.size)
    end = rng.between(start, min(start + 8, from.size))
    block = copy from[start..end]
    if rng.chance(0.7) {
      from.replace_range(
        start,
        end,
        List.filled_by(rng.below(3), _ => random_line(edit rng, vocabulary)),
      )
    }

    edit to = after[rng.below(before.size)].lines
    at = rng.between(0, to.size)
    if rng.chance(0.6) { to.replace_range(at, at, block) }
  }

  (before, after)
}

data Comment { anchor: Anchor, path: Text, code: Text }

fn Comment.find(self, index: Index, way: Way) -> Outcome { way.find(index, @anchor, @path, @path) }

fn random_comments(documents: [Document], edit rng: random.Rng) -> List<Comment> {
  comments_on(documents, index_documents(documents), edit rng)
}

fn comments_on(documents: [Document], index: Index, edit rng: random.Rng) -> List<Comment> {
  var comments = List<Comment>()
  for document in documents {
    content = document.content()
    if content.is_blank() { continue }
    for _ in 0..3 {
      (line, byte) = (rng.between(1, content.lines().size), rng.below(content.size))
      anchor = if rng.chance(0.7) {
        index.anchor(document.path, line, min(line + rng.below(3), content.lines().size))
      } else {
        index.anchor_bytes(document.path, byte, min(byte + rng.below(30), content.size))
      }

      :placed(place) = index.locate(anchor) else panic("an anchor is placed in its own revision")
      comments.push(Comment { anchor, path: document.path, code: code_at(documents, place) })
    }
  }

  comments
}

// Returns a place's tokens, having checked that it's within its file and that its lines and bytes
// agree.
fn code_at(documents: [Document], place: Place) -> Text {
  document = documents.first_where(each => each.path == place.path) else panic("no such file")
  content = document.content()
  expect 0 <= place.start < place.end <= content.size
  expect place.first_line == content[..place.start].count("\n") + 1
  expect place.last_line == content[..place.end].count("\n") + 1
  content[place.start..place.end].words().list().join(" ")
}

fn places_in(outcome: Outcome) -> List<Place> {
  match outcome {
    :placed(place) | :changed(place) => [place]
    :ambiguous(places) => places
    :gone => []
  }
}

test "every range is within its file, and placed code has the same tokens" (seed: u32) {
  way = each(Way.all)
  var rng = random.new(seed)
  (before, after) = revisions(edit rng)
  index = index_documents(after)
  for comment in random_comments(before, edit rng) {
    outcome = comment.find(index, way)
    codes = places_in(outcome).map(place => code_at(after, place))
    if outcome is :placed(_) { expect codes == [comment.code] }
    if outcome is :changed(_) { expect codes != [comment.code] }
    if outcome is :ambiguous(places) { expect Set.of(places).size == places.size > 0 }
  }
}

test "indentation changes no outcome, even alongside other edits" (seed: u32) {
  way = each(Way.all)
  var rng = random.new(seed)
  (before, after) = revisions(edit rng)
  reindented = after.map(document => Document {
    ..document,
    lines: document.lines.map(line => " \t".repeat(rng.below(4)) + line),
  })

  (index, reindented_index) = (index_documents(after), index_documents(reindented))
  for comment in random_comments(before, edit rng) {
    expect describe(comment.find(index, way)) == describe(comment.find(reindented_index, way))
  }
}

test "indentation changes no anchor" (seed: u32) {
  var rng = random.new(seed)
  (before, _) = revisions(edit rng)
  reindented = before.map(document => Document {
    ..document,
    lines: document.lines.map(line => " \t\u{a0}".repeat(rng.below(4)) + line),
  })

  (index, reindented_index) = (index_documents(before), index_documents(reindented))
  for document in before {
    if document.content().is_blank() { continue }
    line = rng.between(1, document.content().lines().size)
    expect index.anchor(document.path, line, line)
      == reindented_index.anchor(document.path, line, line)
  }
}

test "a comment is on the tokens of the lines that were asked for" (seed: u32) {
  var rng = random.new(seed)
  (before, _) = revisions(edit rng)
  index = index_documents(before)
  for document in before {
    lines = document.content().lines().map(line => copy line)
    if lines.is_empty() { continue }
    first = rng.between(1, lines.size)
    last = rng.between(first, lines.size)
    code = lines[first - 1..last].join(" ").words().list().join(" ")
    if code.is_empty() { continue }
    expect index.locate(index.anchor(document.path, first, last)) is :placed(place)
      and first <= place.first_line
      and place.last_line <= last
      and code_at(before, place) == code
  }
}

test "the order of the files changes no anchor and no outcome" (seed: u32) {
  way = each(Way.all)
  var rng = random.new(seed)
  (before, after) = revisions(edit rng)
  var shuffled = copy after
  rng.shuffle(edit shuffled)
  (index, shuffled_index) = (index_documents(after), index_documents(shuffled))
  for comment in random_comments(before, edit rng) {
    expect comment.find(index, way) == comment.find(shuffled_index, way)
  }

  for document in after {
    if document.content().is_blank() { continue }
    expect index.anchor(document.path, 1, 1) == shuffled_index.anchor(document.path, 1, 1)
  }
}

test "deleting a file never hands its comments to a file that's untouched" (seed: u32) {
  way = each(Way.all)
  var rng = random.new(seed)
  (before, after) = revisions(edit rng)

  // The edited copies are as like the deleted files as any code can be.
  others = copies(after, ["other/"])
  index = index_documents(others)
  for comment in comments_on(before, index_documents(before + others), edit rng) {
    expect comment.find(index, way) is :ambiguous(_) | :gone
  }
}

// Puts a copy of the revision in each folder.
fn copies(documents: [Document], folders: [Str]) -> List<Document> {
  folders.flat_map(folder => documents.map(document => Document {
    ..document,
    path: folder + document.path,
  }))
}

test "code that's found in one copy of a revision is ambiguous in two, and both are listed" (
  seed: u32,
) {
  var rng = random.new(seed)
  (before, after) = revisions(edit rng)
  (single, double) =
    (index_documents(copies(after, ["a/"])), index_documents(copies(after, ["a/", "z/"])))
  for comment in random_comments(before, edit rng) {
    outcome = double.locate_in_full(comment.anchor)
    match single.locate(comment.anchor) {
      :placed(found) | :changed(found) => for path in [found.path, "z/{found.path[2..]}"] {
        expect outcome is :ambiguous(places) and places.any(place => {
          place.path == path and place.start < found.end and found.start < place.end
        })
      }
      :ambiguous(_) | :gone => expect outcome is :ambiguous(_) | :gone
    }
  }
}

// Returns lines that have no word in common with any revision.
fn foreign_lines(count: Int, edit rng: random.Rng) -> List<Text> {
  List.filled_by(count, _ => List.filled_by(4, _ => "x{rng.below(1000)}").join(" "))
}

test "two copies of a file's code within one file are never told apart" (seed: u32) {
  way = each(Way.all)
  var rng = random.new(seed)
  (before, after) = revisions(edit rng)

  // This is wide enough that a mark in one copy can't vote for the other.
  apart = foreign_lines(60, edit rng)
  index = index_documents(after.map(document => Document {
    ..document,
    lines: apart + document.lines + apart + document.lines + apart,
  }))

  for comment in random_comments(before, edit rng) {
    expect comment.find(index, way) is :ambiguous(_) | :gone
  }
}

test "code with the same words, but never four in the same order, has no comments" (seed: u32) {
  way = each(Way.all)
  var rng = random.new(seed)
  (before, _) = revisions(edit rng)
  index = index_documents(before.map(document => {
    words = document.content().words().map(word => copy word)
    Document { ..document, lines: words.chunks(3).map(chunk => "{chunk.join(" ")} x") }
  }))

  for comment in random_comments(before, edit rng) { expect comment.find(index, way) == :gone }
}

test "one run of the old code, amid unrelated code, places nothing" (seed: u32) {
  way = each(Way.all)
  var rng = random.new(seed)
  (before, _) = revisions(edit rng)
  comments = random_comments(before, edit rng)
  words = before.flat_map(document => document.content().words().map(word => copy word))
  for start in 0..words.size - 3 by 5 {
    scrap = words[start..start + 4].join([" ", "\n"][rng.below(2)])
    lines = foreign_lines(rng.below(3), edit rng) + [scrap] + foreign_lines(rng.below(3), edit rng)
    index = index_documents([Document { path: "new", lines }])
    for comment in comments {
      expect way.find(index, comment.anchor, comment.path, "new") is :ambiguous(_) | :gone
    }
  }
}

// The edited files differ from the boilerplate, so this isn't just a tie.
test "boilerplate places nothing, whether it was common before the edit or after" (seed: u32) {
  var rng = random.new(seed)
  (before, after) = revisions(edit rng)
  folders = List.filled_by(65, i => "{i}/")
  boilerplate = copies(before, folders.map(folder => folder[..]))
  edited = copies(after, ["new/"])
  (alone, crowded) = (index_documents(edited), index_documents(edited + boilerplate))
  for comment in random_comments(before, edit rng) {
    expect crowded.locate(comment.anchor) is :ambiguous(_) | :gone
  }

  for comment in comments_on(before, index_documents(before + boilerplate), edit rng) {
    for way in Way.all {
      outcome = way.find(alone, comment.anchor, comment.path, "new/{comment.path}")

      // A file with the same tokens keeps its comments, whatever they're on.
      is_unchanged =
        after.any(now => before.any(was => was.path == comment.path and was.is_like(now)))
      if way is :plain or not is_unchanged { expect outcome is :ambiguous(_) | :gone }
    }
  }
}

test "a damaged anchor is refused, or still gives ranges within their files" (seed: u32) {
  var rng = random.new(seed)
  (before, after) = revisions(edit rng)
  index = index_documents(after)
  for comment in random_comments(before, edit rng) {
    var bytes = comment.anchor.to_bytes()
    for _ in 0..rng.between(1, 3) { bytes[rng.below(bytes.size)] = u8(rng.below(256)) }
    anchor = Anchor.from_bytes(bytes) catch _ { continue }
    for outcome in [index.locate(anchor), index.follow(anchor, comment.path, comment.path)] {
      for place in places_in(outcome) { _ = code_at(after, place) }
    }
  }
}

// The rules for following, given what the own file gives alone and what the plain way gives.
fn followed(own: Outcome, plain: Outcome, own_path: Str) -> Outcome {
  outcome: Outcome = match own {
    :placed(_) => own
    :changed(here) => if plain is :placed(there) and there.path != own_path {
      :ambiguous([here, there])
    } else {
      own
    }
    :ambiguous(places) =>
      :ambiguous(places + places_in(plain).filter(place => not places.has(place)))
    :gone => if plain is :placed(place) | :changed(place) and place.path == own_path {
      :ambiguous([place])
    } else {
      plain
    }
  }

  :ambiguous(listed) = outcome else return outcome
  :ambiguous(listed.sorted_by(place => place.path != own_path))
}

// Other files sway which marks are chosen. This leaves out the marks' weights.
fn choice_of_marks(anchor: Anchor) -> List<u8> {
  bytes = anchor.to_bytes()
  List.filled_by(40, i => if i % 5 == 3 { bytes[24 + i] & 0x8f } else { bytes[24 + i] })
}

test "following agrees with locating in the own file alone, and then in all of them" (seed: u32) {
  var rng = random.new(seed)
  (before, after) = revisions(edit rng)
  old_index = index_documents(before + copies(before[..rng.below(2)], ["vendor/"]))
  index = index_documents(after + copies(each(before, after)[..rng.below(2)], ["copy/"]))
  for i, document in before {
    if document.content().is_blank() { continue }
    (old_alone, alone) = (index_documents([document]), index_documents([after[i]]))
    for line in 1..=document.content().lines().size {
      (anchor, lone_anchor) =
        (old_index.anchor(document.path, line, line), old_alone.anchor(document.path, line, line))
      if choice_of_marks(anchor) != choice_of_marks(lone_anchor) { continue }
      expect index.follow_in_full(anchor, document.path, document.path)
        == followed(alone.locate_in_full(lone_anchor), index.locate_in_full(anchor), document.path)
    }
  }
}

test "only a long list is cut, to ten of its places in order, and only intact code moves up" (
  seed: u32,
) {
  way = each(Way.all)
  var rng = random.new(seed)
  (before, after) = revisions(edit rng)
  folders = List.filled_by([0, 4, 12][rng.below(3)], i => "{i}/")
  others = copies(after, folders.map(folder => folder[..]))
  documents = after + others + copies(before[..rng.below(2)], ["old/"])
  index = index_documents(documents)
  for comment in random_comments(before, edit rng) {
    outcome = comment.find(index, way)
    full = way.find_in_full(index, comment.anchor, comment.path, comment.path)
    all = places_in(full)
    if all.size <= 10 {
      expect outcome == full
      continue
    }

    :ambiguous(listed) = outcome else panic("a cut list is still ambiguous")
    expect listed.size == 10 and listed[0] == all[0]
    expect listed == all.filter(place => listed.has(place))
    for place in listed {
      expect all[..10].has(place) or code_at(documents, place) == comment.code
    }
  }
}

fn is_placed_in(outcome: Outcome, path: Str) -> Bool {
  outcome is :placed(place) and place.path == path
}

test "other files never change whether a comment is placed in its own, or where" (seed: u32) {
  way = each(Way.following, :following_first_format)
  var rng = random.new(seed)
  (before, after) = revisions(edit rng)
  (own, others) = (after[..1], after[1..])
  folders = List.filled_by([1, 2, 65][rng.below(3)], i => "{i}/")
  added = copies(before + copies(after, ["new/"]), folders.map(folder => folder[..]))
  (alone, crowded) = (index_documents(own), index_documents(own + others + added))
  for comment in comments_on(before[..1], index_documents(before), edit rng) {
    (first, second) = (comment.find(alone, way), comment.find(crowded, way))
    if is_placed_in(first, comment.path) or is_placed_in(second, comment.path) {
      expect first == second
    }
  }
}

fn check_stays_with_own_file(seed: u32) {
  var rng = random.new(seed)
  (before, after) = revisions(edit rng)

  // The old files have near copies, and the new ones have the old code intact.
  old_index = index_documents(before + copies(after[..rng.below(2)], ["similar/"]))
  index = index_documents(after + copies(before, ["copy/"]))
  for comment in comments_on(before, old_index, edit rng) {
    alone = index_documents(after.filter(document => document.path == comment.path))
    if_no_place = followed(:gone, alone.locate(comment.anchor), comment.path)
    if comment.find(alone, :following) == if_no_place { continue }
    for way in [Way.following, :following_first_format] {
      expect places_in(comment.find(index, way)).first()?.path == comment.path
    }
  }
}

test "a comment doesn't leave a file that has a place for it, in either format" (seed: u32) {
  check_stays_with_own_file(seed)
}

test "nor does it when the first format's weights can make the code look deleted" {
  check_stays_with_own_file(each(12, 942, 962, 18969))
}

test "a renamed file keeps all its comments, whatever takes its old path" (seed: u32) {
  way = each(Way.following, :following_first_format)
  var rng = random.new(seed)
  (before, after) = revisions(edit rng)
  (old_index, index) =
    (index_documents(before), index_documents(each(before, after) + copies(before, ["new/"])))
  for comment in random_comments(before, edit rng) {
    [was] =
      places_in(old_index.locate(comment.anchor)) else panic("it's placed in its own revision")
    path = "new/{comment.path}"
    expect way.find(index, comment.anchor, comment.path, path) == :placed(Place { ..was, path })
  }
}

// Otherwise the tests above could pass without trying much.
test "the random revisions give every kind of outcome" {
  var rng = random.new(0), kinds = Set<Int>()
  for _ in 0..20 {
    (before, after) = revisions(edit rng)
    index = index_documents(after)
    for comment in random_comments(before, edit rng) {
      kinds.add(match index.locate(comment.anchor) {
        :placed(_) => 0
        :changed(_) => 1
        :ambiguous(_) => 2
        :gone => 3
      })
    }
  }

  expect kinds.size == 4
}
