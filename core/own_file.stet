// Looks for an anchor's code in the file that the caller says is its own.
import ./anchor { Alone, Anchor, max_marks, max_weight }
import ./corpus { Corpus }
import ./evidence { has_no_copy_beside, has_witnesses, is_altered, weighing_adds_no_witness }
import ./judge { judge }
import ./offers { best_first, is_listed }
import ./search { find_contenders, is_within }
import ./source { Place }
import ./spared { is_pointed_to, pointed_to }
import ./verdict { Verdict }

// The most that an anchor in the first format could have had to say for its own file.
const best_case = Alone { weights: [max_weight; max_marks], lookalike: 0, is_boilerplate: false }

// Judges one file by the same rules as a whole revision.
pub fn judge_alone(own: Corpus, anchor: Anchor) -> Verdict {
  claim never panics
  claim every found in result.places() { is_within(own, found) }

  // `judge` decides, so all that it claims is true of the verdict. The first format may get more
  // offers, but no other winner.
  claim if anchor.alone() is some(alone) { result == judge(own, anchor.weighed(alone)) }
  claim if anchor.alone() is none {
    if result is :winner(_) or judge(own, anchor) is :winner(_) { result == judge(own, anchor) }
  }

  claim if anchor.alone() is none {
    every found in judge(own, anchor).places() {
      is_listed(result.places(), found.file, found.span)
    }
  }

  // A winner never rests on marks that were boilerplate in the whole revision.
  claim if result is :winner(found) { has_witnesses(own, anchor, own.sources[found.file].tokens) }

  // In any format, a changed winner doesn't have the commented tokens, and nor does a line beside
  // it.
  claim if result is :winner(found) and not found.is_intact() {
    source = own.sources[found.file]
    is_altered(source, anchor, source.place(found.span))
      and has_no_copy_beside(source, anchor, source.place(found.span))
  }

  if anchor.alone() is some(alone) {
    proof weighing_adds_no_witness(own, anchor, alone)
    return judge(own, anchor.weighed(alone))
  }

  // The first format doesn't say whether its similar code was in this file or in another. So a
  // place has to win even if it all was here, and is offered if it would count had there been none.
  verdict = judge(own, anchor)
  if verdict is :winner(_) { return verdict }
  hopeful = anchor.weighed(best_case)
  var listed = judge(own, hopeful).places() + verdict.places()

  // Weights that are too high can make code look deleted when the true ones wouldn't.
  if listed.is_empty() and hopeful.marks != anchor.marks { listed = find_contenders(own, hopeful) }
  if listed.is_empty() { :nothing } else { :undecided(best_first(listed)) }
}

// Returns the copies that one side points to, by any weights that the file is judged with.
pub fn pointed_to_alone(own: Corpus, anchor: Anchor) -> List<Place> {
  claim never panics
  claim result.size <= 4
  claim every place: Place { result.has(place) == is_pointed_to_alone(own, anchor, place) }

  if anchor.alone() is some(alone) { return pointed_to(own, anchor.weighed(alone)) }
  pointed_to(own, anchor) + pointed_to(own, anchor.weighed(best_case))
}

pub spec fn is_pointed_to_alone(own: Corpus, anchor: Anchor, place: Place) -> Bool {
  is_pointed_to(own, anchor.weighed(anchor.alone() else best_case), place)
    or (anchor.alone() is none and is_pointed_to(own, anchor, place))
}
