// What the corners remember of the trucks that have left them. It's for the viewer alone.
import ./city { CornerId }
import ./clock { ticks_per_second }
import ./truck { Truck }

const memory_ticks = 120 * ticks_per_second

// `route` has the corners that were ahead as the truck moved off from `corner`.
pub data Departure { tick: Int, corner: CornerId, route: List<CornerId> }

pub type Departures { remembered: List<Departure> = [] }

pub fn Departures.new() -> Departures { Departures {} }

// The latest is last. This is the only way to read them, so that app.stet can say who may.
pub fn Departures.recall(self) -> [Departure] { @remembered }

pub fn Departures.note(edit self, truck: Truck, tick: Int) {
  @remembered.push(Departure { tick, corner: truck.corner, route: truck.route })
}

pub fn Departures.forget(edit self, tick: Int) {
  @remembered.retain(departure => tick - departure.tick < memory_ticks)
}
