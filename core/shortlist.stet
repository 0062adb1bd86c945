// Cuts a list of places down to what fits in a menu.
import ./source { Place }

pub const max_places = 10

// Drops places from the end until the rest fit, and passes over those that are `spared`.
pub fn shortlist(places: [Place], take spared: List<Place>) -> List<Place> {
  proved require spared.size < max_places

  var front = places.size, late = List<Place>()
  while front + late.size > max_places {
    front -= 1
    if spared.find(places[front]) is some(at) { late.insert(0, spared.remove(at)) }
  }

  places[..front] + late
}
