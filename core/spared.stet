// Finds the places that are spared when a long list is cut. Near copies can outvote an untouched
// line that has lost one side, and the other side may still point to it.
import ./anchor { Anchor, Side }
import ./corpus { Corpus }
import ./evidence { is_singled_out, is_whole_copy, side_points }
import ./marks { side_support }
import ./offers { has_backing }
import ./source { Place }
import ./tokens { Span }
import ./verdict { min_support }
import ./votes { is_proposed, proposed_starts, voters_for }

// Returns the copies that the code on one side tells from all the others.
pub fn pointed_to(corpus: Corpus, anchor: Anchor) -> List<Place> {
  claim never panics
  claim result.size <= 2
  claim every place: Place { result.has(place) == is_pointed_to(corpus, anchor, place) }

  if corpus.sources.is_empty() { return [] }
  pointed_to_by(corpus, anchor, :before) + pointed_to_by(corpus, anchor, :after)
}

// Returns the copy that gets the most from a side, if that's enough and no other gets as much.
fn pointed_to_by(corpus: Corpus, anchor: Anchor, side: Side) -> List<Place> {
  proved require corpus.sources.size > 0

  claim never panics
  claim result.size <= 1
  claim every place: Place {
    result.has(place) == is_pointed_to_by(corpus, anchor, side, place)
  }

  backed = proposed_starts(corpus, voters_for(corpus, anchor))
    .filter(one => has_backing(corpus.sources[one.file], anchor, one.start, side, min_support))
    .map(one => (one, side_support(corpus.sources[one.file].tokens, anchor, one.start, side)))
  (best, most) = backed.max_by(((_, support)) => support) else return []
  if backed.any(((other, support)) => support == most and other != best) { return [] }
  [corpus.sources[best.file].place(anchor.span_at(best.start))]
}

pub spec fn is_pointed_to(corpus: Corpus, anchor: Anchor, place: Place) -> Bool {
  opaque
  is_pointed_to_by(corpus, anchor, :before, place)
    or is_pointed_to_by(corpus, anchor, :after, place)
}

// Whether a place is a copy that gets 14 points from a side, and more than any other copy does.
spec fn is_pointed_to_by(corpus: Corpus, anchor: Anchor, side: Side, place: Place) -> Bool {
  any file, source in corpus.sources {
    any span: Span {
      own = side_points(source.tokens, anchor, span.start, side)
      is_proposed(corpus, anchor, file, span.start)
        and is_whole_copy(source, anchor, span)
        and place == source.place(span)
        and own >= 14
        and every i, other in corpus.sources {
          every rival: Span {
            if is_proposed(corpus, anchor, i, rival.start) and is_whole_copy(other, anchor, rival) {
              (i == file and rival == span)
                or side_points(other.tokens, anchor, rival.start, side) < own
            }
          }
        }
    }
  }
}

// A copy that a side tells from every other place is also told from every other copy.
pub proof fn singled_out_is_pointed_to(corpus: Corpus, anchor: Anchor) {
  claim every file, source in corpus.sources {
    every span: Span {
      every side: Side {
        if is_singled_out(corpus, anchor, file, span, side)
            and is_proposed(corpus, anchor, file, span.start) {
          is_pointed_to(corpus, anchor, source.place(span))
        }
      }
    }
  }
}
