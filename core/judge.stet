// Holds the vote, and decides whether its winner is picked. A winner has to escape every veto and
// have no rival. Otherwise, the places that may be the commented code are listed.
import ./anchor { Anchor }
import ./corpus { Corpus }
import ./evidence {
  has_witnesses, intact_means_copy, is_beside, is_earned, is_just_copy, reading_of,
}
import ./offers { identified_places, is_backed, is_listed, passed_over, with_offers }
import ./rivals { is_rival, rivals_of }
import ./search {
  find_candidates, is_in_the_running, is_one_place, is_represented, is_same_place, is_within,
}
import ./tokens { Span }
import ./verdict { Candidate, Verdict, decide }
import ./vetoes { is_suspect, veto_of }

pub fn judge(corpus: Corpus, anchor: Anchor) -> Verdict {
  claim never panics
  claim every found in result.places() { is_within(corpus, found) }

  // A place that's picked has strong evidence, and can't be other code.
  claim if result is :winner(found) {
    found.support >= 14
      and found.support > anchor.lookalike
      and found.is_pinned
      and is_earned(corpus, anchor, reading_of(found))
      and has_witnesses(corpus, anchor, corpus.sources[found.file].tokens)
      and not is_suspect(corpus, anchor, found)
  }

  // It's only called intact if it has just the commented tokens. Otherwise no line beside it does.
  claim if result is :winner(found) {
    found.is_intact() == is_just_copy(corpus.sources[found.file].tokens, anchor, found.span)
      and (found.is_intact() or every line: Span {
        not is_beside(corpus.sources[found.file], anchor, found.span, line)
      })
  }

  // It leads every other place by 6 points, including those that were pruned or merged.
  claim every other: Candidate {
    if result is :winner(found) and is_in_the_running(corpus, anchor, other) {
      is_one_place(found, other) or other.support + 6 <= found.support
    }
  }

  // These are what the vote gives before any veto, and after.
  spec all = find_candidates(corpus, anchor)
  spec voted = decide(all, anchor.lookalike)
  spec standing = if voted is :winner(first) and veto_of(corpus, anchor, first) is not none {
    decide(all, first.support)
  } else {
    voted
  }

  // An offer never wins, and nothing that the vote found is lost.
  claim result == standing or result is :undecided(_)
  claim every found in standing.places() { is_listed(result.places(), found.file, found.span) }

  // If nothing wins, and two files each have a place that would be strong but for any copies, both
  // are listed.
  claim every a: Candidate {
    every b: Candidate {
      if is_in_the_running(corpus, anchor, a)
          and is_in_the_running(corpus, anchor, b)
          and a.file != b.file
          and a.undiluted_support >= 14
          and b.undiluted_support >= 14 {
        standing is :winner(_) or (standing is :undecided(listed) and is_represented(listed, a))
      }
    }
  }

  // If nothing wins, a copy that has 14 points from either side is listed.
  claim every file: Int {
    every span: Span {
      if standing is not :winner(_) and is_backed(corpus, anchor, file, span) {
        is_listed(result.places(), file, span)
      }
    }
  }

  // A winner that isn't vetoed is picked, unless it has a rival.
  claim if standing is :winner(found) {
    result == standing or any file: Int {
      any span: Span { is_rival(corpus, anchor, found, file, span) }
    }
  }

  // It's listed with all its rivals, even if it's vetoed because it may be other code.
  claim if voted is :winner(found)
      and veto_of(corpus, anchor, found) is none | some(:other_code(_)) {
    is_listed(result.places(), found.file, found.span) and every file: Int {
      every span: Span {
        if is_rival(corpus, anchor, found, file, span) {
          result is :undecided(listed) and is_listed(listed, file, span)
        }
      }
    }
  }

  candidates = find_candidates(corpus, anchor)
  verdict = decide(candidates, anchor.lookalike)
  :winner(winner) = verdict else return with_offers(verdict, passed_over(corpus, anchor))
  proof intact_means_copy(corpus, anchor, reading_of(winner))
  veto = veto_of(corpus, anchor, winner)
    else return with_offers(verdict, rivals_of(corpus, anchor, winner))

  // A vetoed winner is treated as the look-alike, so nothing wins, but it may still be listed.
  rest = decide(candidates, winner.support)
  offers = passed_over(corpus, anchor)
  match veto {
    :boilerplate | :neighbor => with_offers(rest, offers)

    // It may well be right, so it's always listed, along with wherever else the code may be.
    :other_code(nearby) => {
      known = [winner] + rest.places() + offers
      identified = identified_places(corpus, anchor, nearby)
        .filter(one => not known.any(other => is_same_place(one, other)))
      with_offers(verdict, known + identified + rivals_of(corpus, anchor, winner))
    }
  }
}
