// All that the picture has to remember between frames. It follows the town, and never changes it.
import shading { Vec2, exp, mix, saturate, vec2 }
import ../city { CornerId }
import ../purses { DriverId }
import ../town { Payment, Town, viewer }
import ./barriers { Barrier }
import ./crowd { Figure }
import ./houses { House }
import ./lots { Lot }
import ./signals { Bubble, Coin }
import ./stops { Stop }
import ./taptaps { TapTap }
import ./traffic { Vehicle }
import ./trees

// `time` is in seconds, and `mist` rises to 1 while the viewer follows a driver. `blossom` and
// `markets` run from 0 to 1 at each corner, and follow the town's own smoothly.
pub type Scene {
  pub readonly time: F64 = 0.0,
  pub readonly mist: F32 = 0,
  pub readonly last_followed: DriverId = 0,
  pub readonly mangoes: List<Lot> = trees.mangoes(),
  pub readonly palms: List<Lot> = trees.palms(),
  pub readonly figures: List<Figure>,
  pub readonly bubbles: List<Bubble>,
  pub readonly coins: List<Coin> = [],
  pub readonly vehicles: List<Vehicle>,
  plots: List<houses.Plot> = houses.plots(),
  blossom: List<F32>,
  markets: List<F32>,
}

pub fn Scene.new(town: Town) -> Scene {
  Scene {
    figures: crowd.gather(town),
    bubbles: town.drivers.map(_ => Bubble { at: Vec2.zero() }),
    blossom: town.marks.blossom().map(percent => F32(percent) / 100),
    markets: List.filled_by(city.corner_count, corner => if town.markets.has(corner) {
      1
    } else {
      0
    }),
    vehicles: traffic.park(town.drivers, town.closed),
  }
}

// Call this after each of the town's ticks.
pub fn Scene.witness(edit self, fares: [Payment]) {
  for paid in fares {
    from = @figures[paid.rider].at - vec2(0, 14)
    for coin in 0..paid.fare {
      @coins.push(Coin { from, to: from, driver: paid.driver, age: F32(coin) * -0.16 })
    }
  }
}

// `lead` is how far the picture is into the town's next tick.
pub fn Scene.step(edit self, town: Town, followed: DriverId?, lead: F32, seconds: F32) {
  @time += seconds
  @mist = saturate(@mist + seconds * (if followed is none { -2.5 } else { 2.5 }))
  @last_followed = followed else @last_followed
  traffic.follow(edit @vehicles, town.drivers, town.closed, lead, seconds)
  crowd.follow(edit @figures, town, @vehicles, lead, seconds)
  @follow_signals(town, seconds)
  @follow_corners(town, seconds)
}

fn Scene.follow_signals(edit self, town: Town, seconds: F32) {
  for id, driver in town.drivers {
    @bubbles[id].follow(driver, @vehicles[id].pose.at - vec2(0, 46), seconds)
  }

  for edit coin in @coins {
    pose = @vehicles[coin.driver].pose
    coin.to = pose.at + vec2(1, pose.slope) * pose.facing * 20 - vec2(0, 26)
    coin.age += seconds * 1.3
  }

  @coins.retain(coin => coin.age < 1)
}

fn Scene.follow_corners(edit self, town: Town, seconds: F32) {
  for corner, percent in town.marks.blossom() {
    @blossom[corner] = mix(@blossom[corner], F32(percent) / 100, 1 - exp(-seconds))
    growth: F32 = if town.markets.has(CornerId(corner)) { 1.6 } else { -1.6 }
    @markets[corner] = saturate(@markets[corner] + growth * seconds)
  }
}

pub fn Scene.houses(self) -> List<House> { @plots.map(plot => plot.house(@blossom)) }

pub fn Scene.stops(self) -> List<Stop> { stops.all(@blossom, @markets) }

// From the farthest to the nearest.
pub fn Scene.people_outdoors(self) -> List<Figure> {
  @figures.filter(figure => figure.presence > 0).sorted_by(figure => figure.at.y)
}

// Where the viewer's parasol is held: in their hand, or out of their truck's window.
pub fn Scene.parasol(self, town: Town) -> Vec2? {
  if town.people[viewer].doing == :away { return none }
  figure = @figures[viewer]
  figure.at - vec2(0, mix(36, 12, figure.presence))
}

pub fn Scene.trucks(self, town: Town) -> List<TapTap> {
  List.filled_by(@vehicles.size, id => TapTap.new(town.drivers[id], @vehicles[id].pose))
}

pub fn Scene.barriers(self, town: Town) -> List<Barrier> { barriers.all(town.closed, @vehicles) }

pub fn Scene.truck_places(self) -> List<Vec2> {
  @vehicles.map(vehicle => vehicle.pose.at - vec2(0, 20))
}
