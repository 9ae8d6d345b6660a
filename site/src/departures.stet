// What the corners remember of the trucks that have left them. It's for the viewer alone.
import ./city { CornerId }
import ./clock { ticks_per_second }
import ./truck { Truck }

const memory_ticks = 120 * ticks_per_second

// `route` has the corners that were ahead as the truck moved off from `corner`.
pub data Departure { tick: Int, corner: CornerId, route: List<CornerId> }

pub type Departures { remembered: List<Departure> = [] }

pub fn Departures.new() -> Departures { Departures {} }

// The latest is last. This is the only way to read them, so that a claim can rule it out.
pub fn Departures.recall(self) -> [Departure] { @remembered }

pub fn Departures.note(edit self, truck: Truck, tick: Int) {
  @remembered.push(Departure { tick, corner: truck.corner, route: truck.route })
}

pub fn Departures.forget(edit self, tick: Int) {
  claim @recall() == (old self).recall().filter(departure => tick - departure.tick < 1200)

  @remembered.retain(departure => tick - departure.tick < memory_ticks)
}

// Whether this is a truck's departure at this tick: it was standing at a corner, and is now on its
// way, by the route that it had there.
pub spec fn is_made_by(departure: Departure, before: Truck, after: Truck, tick: Int) -> Bool {
  before.progress == 0
    and after.progress > 0
    and (departure.tick, departure.corner) == (tick, before.corner)
    and departure.route == before.route
}
