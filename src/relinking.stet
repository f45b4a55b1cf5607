// Which names may need a line so that the links are there after the patched restart.
import ./findings { Findings }
import ./links { Link, View }
import ./memory { Cell }
import ./places { Place, Survey }

// The lists have positions among the links.
pub data Duty {
  place: Place,
  links: List<Size> = [],     // Its line has to leave these linked.
  renewing: List<Size> = [],  // It has to be made anew before these are linked again.
}

// Returns the duties by their places' cells at the start.
pub fn find(found: Findings, survey: Survey) -> Map<Cell, Duty> {
  var duties = Map<Cell, Duty>(), view = View.new(found.links, found.start, found.after)
  for at, link in found.links.all {
    if not found.cut.has(at) and is_inner(link, found.links.all) { continue }

    // A field can't be followed if the restart may leave it in one of several objects.
    place = survey.places.first_where(each => link.second.is_within(each)) else link.second
    duties.get_or_insert(place.start_cell, Duty { place }).links.push(at)

    // Play's changes were only found under the second name, and some path leaves them in the first.
    if found.covered.any(field => field.is_within(link.second))
        and survey.places.has(link.first)
        and view.may_hold(link.first, link.shared) {
      duties.get_or_insert(link.first.start_cell, Duty { place: link.first }).renewing.push(at)
    }
  }

  duties
}

// A field of a second name comes back along with that, if both are linked to the same first one.
fn is_inner(link: Link, all: [Link]) -> Bool {
  all.any(other => {
    other.second.keys.size < link.second.keys.size
      and other.first.start_cell == link.first.start_cell
      and link.second.is_within(other.second)
  })
}
