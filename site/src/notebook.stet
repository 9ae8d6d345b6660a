// What one driver knows about who wants to go where.
import ./city { CornerId, StreetId }

// Someone who's waving at a corner, and calling out where they want to go.
pub data Call { corner: CornerId, destination: CornerId }

// A destination that one person calls for at every visit settles at about this much demand.
pub const one_rider = 300

// The demand at one corner, for each destination.
pub type Page = List<Size> where it.size == city.corner_count

pub type Notebook { pub readonly pages: List<Page>, pub readonly traveled: Set<StreetId> }
  where pages.size == city.corner_count
  // Nothing is known of a corner until the driver has traveled a street that leads to it.
  claim every corner in 0..city.corner_count {
    @pages[corner].all(demand => demand == 0)
      or any street in @traveled { city.streets[street].touches(corner) }
  }

pub fn Notebook.new() -> Notebook {
  claim result.traveled.is_empty()

  blank: Page = List.filled(city.corner_count, 0)
  Notebook { pages: List.filled(city.corner_count, blank), traveled: Set() }
}

// Whether the only things learned are that this street was traveled, and the calls at this corner.
// A third of the corner's old demand is forgotten.
pub spec fn is_noted(
  before: Notebook,
  after: Notebook,
  street: StreetId,
  corner: CornerId,
  calls: [Call],
) -> Bool {
  (every id: StreetId {
    after.traveled.has(id) == (id == street or before.traveled.has(id))
  })
    and (every id: CornerId { id == corner or after.pages[id] == before.pages[id] })
    and every destination: CornerId {
      after.pages[corner][destination]
        == before.pages[corner][destination] * 2 / 3
          + calls.count(call => call.corner == corner and call.destination == destination) * 100
    }
}

// The driver has come along `street` to `corner`. Of all the calls in the city, only those at this
// corner can be heard.
pub fn Notebook.note(edit self, street: StreetId, corner: CornerId, calls: [Call]) {
  proved require city.streets[street].touches(corner)
  claim is_noted(old self, self, street, corner, calls)

  @traveled.add(street)
  @pages[corner] = List.filled_by(city.corner_count, destination => {
    heard = calls.count(call => call.corner == corner and call.destination == destination)
    @pages[corner][destination] * 2 / 3 + heard * (one_rider / 3)
  })
}

pub fn Notebook.demand_at(self, corner: CornerId) -> Int { @pages[corner].sum() }
