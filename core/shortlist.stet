// Cuts a list of places down to what fits in a menu.
import ./source { Place }

pub const max_places = 10

// Drops places from the end until the rest fit, and passes over those that are `spared`.
pub fn shortlist(places: [Place], take spared: List<Place>) -> List<Place> {
  proved require spared.size < max_places

  claim never panics
  claim result.size == min(places.size, 10) and is_drawn_from(result, places)
  claim every place in old spared { result.has(place) == places.has(place) }

  // Only a spared place gets ahead of its turn, and never to the top.
  claim every i, place in result { place == places[i] or (i > 0 and (old spared).has(place)) }

  var front = places.size, late = List<Place>()
  while front + late.size > max_places {
    // Each place is spared just once, so there's always room for the first.
    invariant late.size + spared.size < 10
    invariant is_drawn_from(late, places[front..])
    invariant every place: Place {
      (old spared).has(place) == (spared.has(place) or late.has(place))
    }

    front -= 1
    if spared.find(places[front]) is some(at) { late.insert(0, spared.remove(at)) }
  }

  places[..front] + late
}

// Whether some places all come from a list, and are in its order.
pub spec fn is_drawn_from(drawn: [Place], all: [Place]) -> Bool {
  (every place in drawn { all.has(place) }) and every j in 0..drawn.size {
    every i in 0..j {
      any b in 0..all.size {
        all[b] == drawn[j] and any a in 0..b { all[a] == drawn[i] }
      }
    }
  }
}
