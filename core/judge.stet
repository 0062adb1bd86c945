// Holds the vote, and decides whether its winner is picked. A winner has to escape every veto and
// have no rival. Otherwise, the places that may be the commented code are listed.
import ./anchor { Anchor, Nearby, Side }
import ./corpus { Corpus }
import ./evidence {
  has_witnesses, intact_means_copy, is_beside, is_earned, is_just_copy, is_singled_out, reading_of,
}
import ./offers { best_first, identified_places, is_backed, is_listed, passed_over, with_offers }
import ./rivals { is_rival, rivals_of }
import ./search {
  find_candidates, is_in_the_running, is_one_place, is_represented, is_same_place, is_within,
}
import ./tokens { Span }
import ./verdict { Candidate, Verdict, decide }
import ./vetoes { is_suspect, veto_of }
import ./votes { is_proposed }

pub fn judge(corpus: Corpus, anchor: Anchor) -> Verdict {
  claim never panics
  claim every found in result.places() { is_within(corpus, found) }

  // A place that's picked has strong evidence, and can't be other code.
  claim if result is :winner(found) {
    found.support >= 14
      and found.support > anchor.lookalike
      and found.is_pinned
      and is_earned(corpus, anchor, reading_of(found))
      and has_witnesses(corpus, anchor, corpus.sources[found.file].tokens)
      and not is_suspect(corpus, anchor, found)
  }

  // It's only called intact if it has just the commented tokens. Otherwise no line beside it does.
  claim if result is :winner(found) {
    found.is_intact() == is_just_copy(corpus.sources[found.file].tokens, anchor, found.span)
      and (found.is_intact() or every line: Span {
        not is_beside(corpus.sources[found.file], anchor, found.span, line)
      })
  }

  // It leads every other place by 6 points, including those that were pruned or merged.
  claim every other: Candidate {
    if result is :winner(found) and is_in_the_running(corpus, anchor, other) {
      is_one_place(found, other) or other.support + 6 <= found.support
    }
  }

  // These are what the vote gives before any veto, and after.
  spec all = find_candidates(corpus, anchor)
  spec voted = decide(all, anchor.lookalike)
  spec standing = if voted is :winner(first) and veto_of(corpus, anchor, first) is not none {
    decide(all, first.support)
  } else {
    voted
  }

  // An offer never wins, and nothing that the vote found is lost.
  claim result == standing or result is :undecided(_)
  claim every found in standing.places() { is_listed(result.places(), found.file, found.span) }

  // If nothing wins, and two files each have a place that would be strong but for any copies, both
  // are listed.
  claim every a: Candidate {
    every b: Candidate {
      if is_in_the_running(corpus, anchor, a)
          and is_in_the_running(corpus, anchor, b)
          and a.file != b.file
          and a.undiluted_support >= 14
          and b.undiluted_support >= 14 {
        standing is :winner(_) or (standing is :undecided(listed) and is_represented(listed, a))
      }
    }
  }

  // If nothing wins, a copy that has 14 points from either side is listed.
  claim every file: Int {
    every span: Span {
      if standing is not :winner(_) and is_backed(corpus, anchor, file, span) {
        is_listed(result.places(), file, span)
      }
    }
  }

  // A winner that isn't vetoed is picked, unless it has a rival.
  claim if standing is :winner(found) {
    result == standing or any file: Int {
      any span: Span { is_rival(corpus, anchor, found, file, span) }
    }
  }

  // It's listed with all its rivals, even if it's vetoed because it may be other code.
  claim if voted is :winner(found)
      and veto_of(corpus, anchor, found) is none | some(:other_code(_)) {
    is_listed(result.places(), found.file, found.span) and every file: Int {
      every span: Span {
        if is_rival(corpus, anchor, found, file, span) {
          result is :undecided(listed) and is_listed(listed, file, span)
        }
      }
    }
  }

  candidates = find_candidates(corpus, anchor)
  verdict = decide(candidates, anchor.lookalike)
  :winner(winner) = verdict else return with_offers(verdict, passed_over(corpus, anchor))
  proof intact_means_copy(corpus, anchor, reading_of(winner))
  veto = veto_of(corpus, anchor, winner) else {
    rivals = rivals_of(corpus, anchor, winner)
    prove if rivals.size > 0 {
      is_rival(corpus, anchor, winner, rivals[0].file, rivals[0].span)
    }

    return with_offers(verdict, rivals)
  }

  // A vetoed winner is treated as the look-alike, so nothing wins, but it may still be listed.
  rest = decide(candidates, winner.support)
  match veto {
    :boilerplate | :neighbor => with_offers(rest, passed_over(corpus, anchor))
    :other_code(nearby) => :undecided(list_suspect(corpus, anchor, nearby, winner, rest.places()))
  }
}

// A winner that may be other code may well be right too. So it's always listed, along with all that
// would be if nothing had won, the places that an end identifies, and its rivals.
fn list_suspect(
  corpus: Corpus,
  anchor: Anchor,
  nearby: Nearby,
  winner: Candidate,
  rest: [Candidate],
) -> List<Candidate> {
  proved require is_within(corpus, winner), every one in rest { is_within(corpus, one) }

  claim never panics
  claim every one in result { is_within(corpus, one) }
  claim is_listed(result, winner.file, winner.span)
  claim every one in rest { is_listed(result, one.file, one.span) }
  claim every file: Int {
    every span: Span {
      if is_backed(corpus, anchor, file, span) or is_rival(corpus, anchor, winner, file, span) {
        is_listed(result, file, span)
      }
    }
  }

  known = [winner] + rest + passed_over(corpus, anchor)
  identified = identified_places(corpus, anchor, nearby)
    .filter(one => not known.any(other => is_same_place(one, other)))
  best_first(known + identified + rivals_of(corpus, anchor, winner))
}

// Untouched code is never lost, if the code on one side tells where it is.
pub proof fn singled_out_is_listed(corpus: Corpus, anchor: Anchor) {
  claim every file: Int {
    every span: Span {
      every side: Side {
        if is_singled_out(corpus, anchor, file, span, side)
            and is_proposed(corpus, anchor, file, span.start) {
          is_listed(judge(corpus, anchor).places(), file, span)
        }
      }
    }
  } by {
    // It's offered if nothing wins.
    prove is_backed(corpus, anchor, file, span)
    if decide(find_candidates(corpus, anchor), anchor.lookalike) is :winner(winner) {
      intact_means_copy(corpus, anchor, reading_of(winner))

      // Otherwise it's the winner, or one of the winner's rivals.
      prove (winner.file == file and winner.span == span)
        or is_rival(corpus, anchor, winner, file, span)
    }
  }
}
