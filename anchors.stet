// Keeps review comments attached to code that's edited, reindented or moved between files.
//
// Index the revision that's being reviewed, and make an Anchor for each comment. When there's a new
// revision, index that, and follow each anchor into it, or locate it if its file isn't known.

pub module

import ./core/anchor { Side, is_home, span_of, was_made_in }
import ./core/choose { make_anchor }
import ./core/corpus { Corpus }
import ./core/evidence { has_no_copy_beside, has_witnesses, is_altered, is_copy, is_singled_out }
import ./core/home { find_at_home, find_unchanged }
import ./core/judge { judge, singled_out_is_listed }
import ./core/own_file { is_pointed_to_alone, judge_alone, pointed_to_alone }
import ./core/revision { Revision }
import ./core/search { is_within }
import ./core/shortlist { is_drawn_from, max_places, shortlist }
import ./core/source
import ./core/spared { is_pointed_to, pointed_to, singled_out_is_pointed_to }
import ./core/tokens { Span }
import ./core/verdict { Candidate, Verdict }
import ./core/votes { is_proposed }

pub type Anchor = anchor.Anchor
pub type BadAnchor = anchor.BadAnchor
pub type BadFiles = revision.BadFiles
pub type File = revision.File
pub type Place = source.Place

// A list has the best supported place first, except that following puts the own file's places
// before all others.
pub type Outcome =
  | placed(Place)           // The commented code is here, and only its whitespace may differ.
  | changed(Place)          // It was edited or replaced, and this is what stands in its place.
  | ambiguous(List<Place>)  // Up to ten places where it may be.
  | gone                    // There's too little evidence for any place.

pub type BadRange = no_such_file | outside_file | blank_file

BadRange is Shown {
  fn text(self) -> Text {
    match self {
      :no_such_file => "the index has no file with that path"
      :outside_file => "the range is backward, or isn't within the file"
      :blank_file => "the file has only whitespace, so there's nothing to anchor to"
    }
  }
}

// One revision's files. It keeps no reference to their contents, and never changes.
pub type Index { internal revision: Revision }

pub fn Index.new(files: [File]) -> Index fails BadFiles { Index { revision: Revision(files) } }

// Makes an anchor for a comment on some lines, which count from 1 and include `last_line`. If
// they're all blank, it's for the next line that isn't, or else for the file's last such line.
pub fn Index.anchor(self, path: Str, first_line: Int, last_line: Int) -> Anchor fails BadRange {
  claim never panics
  claim if succeeds { @is_origin(path, result) }

  file = @revision.find_path(path) else fail :no_such_file
  within = @revision.sources[file]
  if not (1 <= first_line <= last_line <= within.line_count()) { fail :outside_file }
  if within.tokens.count() == 0 { fail :blank_file }
  make_anchor(@revision, file, within.span_of_lines(first_line, last_line), is_on_lines: true)
}

// Makes an anchor for a comment on the bytes from `start` up to `end`, widened to whole tokens. The
// rest of their lines doesn't count as part of the commented code.
pub fn Index.anchor_bytes(self, path: Str, start: Int, end: Int) -> Anchor fails BadRange {
  claim never panics
  claim if succeeds { @is_origin(path, result) }

  file = @revision.find_path(path) else fail :no_such_file
  within = @revision.sources[file]
  if not (0 <= start <= end <= within.tokens.size) { fail :outside_file }
  if within.tokens.count() == 0 { fail :blank_file }
  make_anchor(@revision, file, within.span_of_bytes(start, end), is_on_lines: false)
}

// Finds the code that an anchor was made for, and keeps it with its own file where it can. That
// file was at `old_path` when the anchor was made, and is at `new_path` now, if it still exists.
// Its places are listed before any others.
pub fn Index.follow(self, wanted: Anchor, old_path: Str, new_path: Str) -> Outcome {
  claim never panics
  claim result.places().size <= 10
  claim every place in result.places() {
    any within in @revision.sources { within.holds(place) }
  }

  // Unless a list is cut, this is the full outcome, so all that's claimed of that is true of it.
  spec uncut = @follow_in_full(wanted, old_path, new_path)
  claim result.is_cut_from(uncut)

  // The cut keeps what one side points to, and otherwise the first places.
  claim every place in uncut.places() {
    if @is_spared(wanted, new_path, place) { result.places().has(place) }
  }

  claim every i, place in result.places() {
    place == uncut.places()[i] or @is_spared(wanted, new_path, place)
  }

  // The own file still comes first.
  spec own = @locate_alone(wanted, old_path, new_path)
  claim own.places().size == 0 or result.places()[0] == own.places()[0]
  claim comes_first(new_path, result.places())

  // Unless it settles the comment, untouched code is offered if one side tells where that is.
  claim (own is :placed(_) | :changed(_))
    or find_at_home(@revision, wanted) is not none
    or @has_singled_out(wanted, result.places())

  proof singled_out_is_pointed_to(@corpus(), wanted)
  full = @follow_in_full(wanted, old_path, new_path)
  if full is :ambiguous(places) and places.size > max_places {
    var spared = pointed_to(@corpus(), wanted)
    if @revision.find_path(new_path) is some(file) {
      spared.append(pointed_to_alone(Corpus.alone(@revision, file), wanted))
    }

    return :ambiguous(shortlist(places, spared))
  }

  full
}

// Follows an anchor, and lists every place, however many there are.
internal fn Index.follow_in_full(self, wanted: Anchor, old_path: Str, new_path: Str) -> Outcome {
  claim never panics
  claim every place in result.places() {
    any within in @revision.sources { within.holds(place) }
  }

  // An outcome that settles the comment is the own file's, or else it's the plain way's and is in
  // another file. So all that those two claim is true of it.
  spec own = @locate_alone(wanted, old_path, new_path)
  claim if result is :placed(place) | :changed(place) {
    if place.path == new_path {
      result == own
    } else {
      own is :gone and result == @locate_in_full(wanted)
    }
  }

  // Nothing that the plain way finds can unsettle a comment that's placed in its own file.
  claim if own is :placed(_) { result == own }

  // The own file's places are never lost, and no other file's come before them.
  claim own.places().is_prefix_of(result.places())
  claim comes_first(new_path, result.places())

  // Nor are the plain way's lost, unless the own file settles the comment.
  claim (own is :placed(_) | :changed(_))
    or every place in @locate_in_full(wanted).places() { result.places().has(place) }

  alone = @locate_alone(wanted, old_path, new_path)
  if alone is :placed(_) { alone } else { reconcile(alone, @locate_in_full(wanted), new_path) }
}

// Returns what the own file gives when no other file is looked at.
fn Index.locate_alone(self, wanted: Anchor, old_path: Str, new_path: Str) -> Outcome {
  claim never panics
  claim every place in result.places() {
    place.path == new_path and any within in @revision.sources { within.holds(place) }
  }

  // As in `locate`, placed code has the commented tokens, and changed code isn't them or beside
  // them.
  claim if result is :placed(place) {
    any within in @revision.sources { is_copy(within, wanted, place) }
  }

  claim if result is :changed(place) {
    any within in @revision.sources {
      is_altered(within, wanted, place) and has_no_copy_beside(within, wanted, place)
    }
  }

  // A file with the same tokens as before has the comment on the same tokens.
  claim every within in @revision.sources {
    if within.path == new_path and was_made_in(wanted, old_path, within.tokens) {
      result == :placed(within.place(span_of(wanted)))
    }
  }

  // Otherwise it's what the file is judged to have.
  claim every file, within in @revision.sources {
    if within.path == new_path and not was_made_in(wanted, old_path, within.tokens) {
      result == outcome_of(
        Corpus.alone(@revision, file),
        judge_alone(Corpus.alone(@revision, file), wanted),
      )
    }
  }

  file = @revision.find_path(new_path) else return :gone
  if find_unchanged(@revision.sources[file], wanted, old_path) is some(place) {
    return :placed(place)
  }

  own = Corpus.alone(@revision, file)
  outcome_of(own, judge_alone(own, wanted))
}

// Combines what the own file gives alone with what the plain way gives.
fn reconcile(own: Outcome, plain: Outcome, own_path: Str) -> Outcome {
  claim every place in result.places() { own.places().has(place) or plain.places().has(place) }
  claim (own is :placed(_) | :changed(_))
    or every place in plain.places() { result.places().has(place) }

  match (own, plain) {
    // A move and a copy look alike.
    (:changed(here), :placed(there)) if there.path != own_path => :ambiguous([here, there])
    (:placed(_) | :changed(_), _) => own
    (:ambiguous(_), :gone) => own
    (:ambiguous(places), :placed(other) | :changed(other)) =>
      :ambiguous(joined(places, [other], own_path))
    (:ambiguous(places), :ambiguous(others)) => :ambiguous(joined(places, others, own_path))
    (:gone, :ambiguous(others)) => :ambiguous(joined([], others, own_path))

    // The other files mustn't be what settles a comment in its own.
    (:gone, :placed(here) | :changed(here)) if here.path == own_path => :ambiguous([here])
    (:gone, _) => plain
  }
}

// Returns the own file's places, and then the rest of the plain way's. Any of those that are in the
// own file go first.
fn joined(own: [Place], plain: [Place], own_path: Str) -> List<Place> {
  claim own.is_prefix_of(result)
  claim every place: Place { result.has(place) == (own.has(place) or plain.has(place)) }

  seen = Set.of(own)
  rest = plain.filter(place => not seen.has(place))
  own + rest.filter(place => place.path == own_path) + rest.filter(place => place.path != own_path)
}

// Finds the code that an anchor was made for, in the plain way: all the files count the same.
pub fn Index.locate(self, wanted: Anchor) -> Outcome {
  claim never panics
  claim result.places().size <= 10
  claim every place in result.places() {
    any within in @revision.sources { within.holds(place) }
  }

  // Unless a list is cut, this is the full outcome, so all that's claimed of that is true of it.
  spec uncut = @locate_in_full(wanted)
  claim result.is_cut_from(uncut)

  // The cut keeps what one side points to, and otherwise the first places.
  claim every place in uncut.places() {
    if is_pointed_to(@corpus(), wanted, place) { result.places().has(place) }
  }

  claim every i, place in result.places() {
    place == uncut.places()[i] or is_pointed_to(@corpus(), wanted, place)
  }

  // So it never loses untouched code, if the code on one side of it tells where it is.
  claim find_at_home(@revision, wanted) is not none or @has_singled_out(wanted, result.places())

  proof singled_out_is_pointed_to(@corpus(), wanted)
  full = @locate_in_full(wanted)
  if full is :ambiguous(places) and places.size > max_places {
    return :ambiguous(shortlist(places, pointed_to(@corpus(), wanted)))
  }

  full
}

// Locates an anchor, and lists every place, however many there are.
internal fn Index.locate_in_full(self, wanted: Anchor) -> Outcome {
  claim never panics
  claim every place in result.places() {
    any within in @revision.sources { within.holds(place) }
  }

  // Outside its own unchanged file, a comment is never put where there's only boilerplate or a
  // stray mark.
  claim if result is :placed(place) | :changed(place) {
    any within in @revision.sources {
      within.holds(place)
        and (is_home(wanted, within) or has_witnesses(@corpus(), wanted, within.tokens))
    }
  }

  // Placed code has as many tokens as the commented code, and they have the same hash.
  claim if result is :placed(place) {
    any within in @revision.sources { is_copy(within, wanted, place) }
  }

  // Changed code never does.
  claim if result is :changed(place) {
    any within in @revision.sources { is_altered(within, wanted, place) }
  }

  // Nor does any line of it, or the line just above or below it, so it isn't a swapped neighbor.
  claim if result is :changed(place) {
    any within in @revision.sources { has_no_copy_beside(within, wanted, place) }
  }

  // Code that's untouched is never lost, if the code on one side of it tells where it is.
  claim find_at_home(@revision, wanted) is not none or @has_singled_out(wanted, result.places())

  // Otherwise `judge` decides, so all that it claims is true of the outcome.
  claim find_at_home(@revision, wanted) is not none or match judge(@corpus(), wanted) {
    :winner(found) => result is :placed(_) | :changed(_)
      and (result is :placed(_)) == found.is_intact()
      and result.places() == [place_of(@corpus(), found)]
    :undecided(listed) => result is :ambiguous(places)
      and places.size == listed.size
      and every i, found in listed { places[i] == place_of(@corpus(), found) }
    :nothing => result is :gone
  }

  if find_at_home(@revision, wanted) is some(place) { return :placed(place) }
  proof singled_out_is_listed(@corpus(), wanted)
  outcome_of(@corpus(), judge(@corpus(), wanted))
}

fn Index.corpus(self) -> Corpus { Corpus.whole(@revision) }

fn outcome_of(corpus: Corpus, verdict: Verdict) -> Outcome {
  proved require every found in verdict.places() { is_within(corpus, found) }

  claim every found in verdict.places() {
    result.places().has(corpus.sources[found.file].place(found.span))
  }

  match verdict {
    :winner(found) if found.is_intact() => :placed(place_of(corpus, found))
    :winner(found) => :changed(place_of(corpus, found))
    :undecided(listed) => :ambiguous(listed.map(found => place_of(corpus, found)))
    :nothing => :gone
  }
}

fn place_of(corpus: Corpus, found: Candidate) -> Place {
  proved require is_within(corpus, found)

  claim never panics
  claim corpus.sources[found.file].holds(result)

  corpus.sources[found.file].place(found.span)
}

// Whether an anchor is for some code in one of these files.
internal spec fn Index.is_origin(self, path: Str, made: Anchor) -> Bool {
  any within in @revision.sources { within.path == path and is_home(made, within) }
}

internal spec fn Outcome.places(self) -> [Place] {
  match self {
    :placed(place) | :changed(place) => [place]
    :ambiguous(places) => places
    :gone => []
  }
}

// Whether it's the full outcome, or has ten places from a longer list, starting with its first.
spec fn Outcome.is_cut_from(self, full: Outcome) -> Bool {
  if full.places().size <= 10 { return self == full }
  self is :ambiguous(places)
    and places.size == 10
    and places[0] == full.places()[0]
    and is_drawn_from(places, full.places())
}

// Whether some places include every copy that the code on one side singles out.
spec fn Index.has_singled_out(self, wanted: Anchor, places: [Place]) -> Bool {
  every file, within in @revision.sources {
    every span: Span {
      every side: Side {
        if is_singled_out(@corpus(), wanted, file, span, side)
            and is_proposed(@corpus(), wanted, file, span.start) {
          places.has(within.place(span))
        }
      }
    }
  }
}

// Whether one side points to a place, either in all the files or in the own file alone.
spec fn Index.is_spared(self, wanted: Anchor, own_path: Str, place: Place) -> Bool {
  is_pointed_to(@corpus(), wanted, place) or any file, within in @revision.sources {
    within.path == own_path and is_pointed_to_alone(Corpus.alone(@revision, file), wanted, place)
  }
}

// Whether no place in a file comes after one in another file.
spec fn comes_first(path: Str, places: [Place]) -> Bool {
  every j in 0..places.size {
    every i in 0..j { places[i].path == path or places[j].path != path }
  }
}
