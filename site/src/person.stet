// A passenger, who goes to market and home again, and learns where to find a ride.
import random { Rng }
import ./city { CornerId, StreetId }
import ./clock { ticks_per_second }
import ./memories { Memories }
import ./notebook { Call }
import ./ways { next_on_foot, walking_distance }

// Nobody waits for a truck to save a walk of fewer paces than this.
const short_walk = 260

// People glance round for a truck at any corner, and wait far longer at one that they've chosen.
const glance_ticks = 3 * ticks_per_second
const wait_ticks = 36 * ticks_per_second

// Only the viewer goes visiting.
pub type Errand = to_market | to_home | visiting(CornerId)

// Only the viewer stays where they've `arrived`, or is `away` from the streets.
pub type Doing =
  | resting(ticks_left: Int)
  | walking(street: StreetId, progress: Int)
  | waving(ticks_left: Int)
  | riding
  | arrived
  | away

// `corner` is the last one that they were at, and `waits_at` is where they mean to wait for a
// truck. Only the viewer keeps track of where they were last `set_down_at` on this trip, and only
// the viewer `is_advised`, from taking advice until they ride or give up. A viewer who
// `has_called_off` their trip is away, or will be when their ride ends.
pub type Person {
  pub readonly home: CornerId,
  pub readonly market: CornerId,
  pub readonly pace: Int,
  pub readonly corner: CornerId,
  pub readonly errand: Errand = :to_home,
  pub readonly doing: Doing,
  pub readonly waits_at: CornerId? = none,
  pub readonly set_down_at: CornerId? = none,
  pub readonly is_advised: Bool = false,
  pub readonly has_called_off: Bool = false,
  memories: Memories = Memories.new(),
}
  // Only the viewer waves for a ride to somewhere that's a short walk away, or no walk at all.
  claim if @doing is :waving(_) and @errand is not :visiting(_) {
    walking_distance(@corner, if @errand == :to_market { @market } else { @home }) >= short_walk
  }
  // Only the viewer is ever advised.
  claim if @is_advised { @errand is :visiting(_) }
  // Whoever has called off their trip is never on foot again, and has no advice to follow.
  claim if @has_called_off { @doing is :riding | :away and not @is_advised }
  claim every method except [call_off] { @has_called_off == old @has_called_off }
  // Nobody starts or stops riding but by getting on or off.
  claim every pub method except [get_on, get_off] { (@doing == :riding) == (old @doing == :riding) }
  // Nothing but getting off again makes the viewer forget where they were set down.
  claim every method except [get_off] { @set_down_at == old @set_down_at }

// What anybody in the street can see. `blossom` says how much each corner has flowered, from 0 to
// 100.
pub data Surroundings { blossom: [Int], is_night: Bool }

// Some people begin the day at home, and some are at their market already.
pub fn Person.new(home: CornerId, market: CornerId, edit rng: Rng) -> Person {
  (errand, corner) = if rng.below(3) == 0 {
    (Errand.to_market, market)
  } else {
    (Errand.to_home, home)
  }

  Person { home, market, pace: rng.between(2, 3), corner, errand, doing: :resting(rng.below(400)) }
}

// The viewer, before they've come out into the street.
pub fn Person.viewer_away() -> Person {
  Person { home: 0, market: 0, pace: 3, corner: 0, doing: :away }
}

// The viewer, waving for a ride. If none comes, they set off on foot as anyone would.
pub fn Person.viewer_waving(corner: CornerId, destination: CornerId) -> Person {
  Person {
    ..Person.viewer_away(),
    corner,
    errand: :visiting(destination),
    doing: :waving(wait_ticks),
    waits_at: corner,
  }
}

pub fn Person.destination(self) -> CornerId {
  match @errand {
    :to_market => @market
    :to_home => @home
    :visiting(place) => place
  }
}

pub fn Person.call(self) -> Call? {
  claim (result is not none) == (@doing is :waving(_))
  claim if result is some(call) {
    call.corner == @corner and call.destination == @destination()
  }

  if @doing is :waving(_) { Call { corner: @corner, destination: @destination() } } else { none }
}

// The corner where someone on foot is waving, or the next that they'll reach.
pub fn Person.here(self) -> CornerId? {
  match @doing {
    :waving(_) => @corner
    :walking(street, _) => city.streets[street].other_end(@corner)
    :resting(_) | :riding | :arrived | :away => none
  }
}

pub fn Person.advised_corner(self) -> CornerId? {
  if @is_advised { @waits_at } else { none }
}

pub fn Person.is_at_market(self) -> Bool { @errand == :to_market and @doing is :resting(_) }

// Whether the next corner where someone may wave is at most this long a walk from their
// destination. They wave where they mean to wait, or else wherever there's more than a short walk
// left.
spec fn Person.looks_within(self, paces: Int) -> Bool {
  match @doing {
    :waving(_) => walking_distance(@corner, @destination()) <= paces
    :walking(street, _) => if @waits_at is some(corner) {
      walking_distance(corner, @destination()) <= paces
    } else {
      to_go = walking_distance(city.streets[street].other_end(@corner), @destination())
      to_go <= paces or to_go < short_walk
    }
    :resting(_) | :riding | :arrived | :away => true
  }
}

pub fn Person.step(edit self, around: Surroundings, edit rng: Rng) {
  // Until they've arrived, nobody comes to look for a ride any farther back than they meant to.
  claim if old @doing is not :resting(_) {
    @destination() == old @destination() and every paces: Int {
      if (old self).looks_within(paces) { @looks_within(paces) }
    }
  }

  // Whoever is walking to an advised corner waves nowhere else, and has 36 seconds there.
  claim if old @is_advised and old @doing is :walking(_, _) and old @waits_at is some(corner) {
    @is_advised
      and @waits_at == corner
      and if @doing is :waving(left) { @corner == corner and left == 360 }
  }

  match @doing {
    :resting(0) => @set_out(around, edit rng)
    :resting(left) => @doing = :resting(left - 1)
    :waving(0) => @give_up()
    :waving(left) => @doing = :waving(left - 1)
    :walking(street, progress) if progress + @pace < city.streets[street].length =>
      @doing = :walking(street, progress + @pace)
    :walking(street, _) => @reach(city.streets[street].other_end(@corner), around, edit rng)
    :riding | :arrived | :away => {}
  }
}

// The viewer finishes any street that they're on, and then makes for this corner.
pub fn Person.wait_at(edit self, corner: CornerId) {
  proved require @errand is :visiting(_) and not @has_called_off
  claim @advised_corner() == corner and @destination() == old @destination()
  claim @looks_within(walking_distance(corner, @destination()))

  (@waits_at, @is_advised) = (corner, true)
  if @doing is :waving(_) {
    @doing = if @corner == corner { :waving(wait_ticks) } else { walk(@corner, corner) }
  }
}

// The viewer leaves the streets. If they're aboard, that has to wait until they get off.
pub fn Person.call_off(edit self) {
  claim @has_called_off and @destination() == old @destination()

  (@has_called_off, @waits_at, @is_advised) = (true, none, false)
  if @doing != :riding { @doing = :away }
}

pub fn Person.get_on(edit self, stop: CornerId) {
  @memories.picked_up(@corner, stop)
  (@doing, @waits_at, @is_advised) = (:riding, none, false)
}

// Someone who's still far from where they're going looks for a second ride.
pub fn Person.get_off(edit self, corner: CornerId, around: Surroundings, edit rng: Rng) {
  claim @doing != :riding and @corner == corner
  claim if @errand is :visiting(_) { @set_down_at == corner }

  // Nobody doubles back for it, to a corner that's a longer walk from their destination.
  claim @looks_within(walking_distance(corner, @destination()))
  claim if @waits_at is some(next) {
    walking_distance(next, @destination()) <= walking_distance(corner, @destination())
  }

  if @errand is :visiting(_) { @set_down_at = corner }
  if @has_called_off {
    (@corner, @doing, @waits_at) = (corner, :away, none)
    return
  }

  @waits_at = @memories.best_corner(corner, @destination(), is_onward_only: true)
  @reach(corner, around, edit rng)
}

// Someone who's on the way to their old market heads for the new one from the next corner, or stops
// waving if it's too near to be worth a ride. Someone who's at the old one already packs up.
pub fn Person.change_market(edit self, market: CornerId) {
  claim if market != old @market and @destination() == old @destination() {
    every paces: Int {
      if (old self).looks_within(paces) { @looks_within(paces) }
    }
  }

  if @doing is :resting(left) { @doing = :resting(left / 4) }
  if @errand == :to_market {
    @waits_at = none
    is_near = walking_distance(@corner, market) < short_walk
    if @doing is :waving(_) and is_near { @doing = walk(@corner, market) }
  }

  @market = market
}

// A market is a natural place to wait, even for someone who's never had a ride from it.
fn Person.set_out(edit self, around: Surroundings, edit rng: Rng) {
  proved require @doing is :resting(_)

  (@errand, @is_advised) = (if @errand == :to_home { :to_market } else { :to_home }, false)
  @waits_at = @memories.best_corner(@corner, @destination())
  if @waits_at is none {
    @waits_at = if @corner == @market { @market } else { @brightest_corner(around) }
  }

  @reach(@corner, around, edit rng)
}

// Someone with no ride to remember tries whichever corner in sight has flowered the most.
fn Person.brightest_corner(self, around: Surroundings) -> CornerId? {
  in_sight = city.exits[@corner].map(street => city.streets[street].other_end(@corner)) + [@corner]
  in_sight
    .filter(corner => around.blossom[corner] >= 20 and corner != @destination())
    .max_by(corner => around.blossom[corner])
}

fn Person.reach(edit self, corner: CornerId, around: Surroundings, edit rng: Rng) {
  proved require not @has_called_off

  to_go = walking_distance(corner, @destination())
  if to_go < short_walk and not @is_advised { @waits_at = none }

  doing: Doing = if to_go == 0 {
    @rest(around, edit rng)
  } else if @waits_at == corner {
    :waving(if @is_advised { wait_ticks } else { wait_ticks + rng.below(wait_ticks / 4) })
  } else if @waits_at is none and to_go >= short_walk {
    :waving(glance_ticks + around.blossom[corner] + rng.below(glance_ticks))
  } else {
    walk(corner, @waits_at else @destination())
  }

  (@corner, @doing) = (corner, doing)
}

fn Person.rest(self, around: Surroundings, edit rng: Rng) -> Doing {
  if @errand is :visiting(_) { return :arrived }

  most_seconds = if @errand == :to_home and around.is_night { 70 } else { 26 }
  :resting(rng.between(6, most_seconds) * ticks_per_second + rng.below(ticks_per_second))
}

fn Person.give_up(edit self) {
  proved require @doing is :waving(_)

  if @waits_at == @corner { @memories.let_down(@corner) }
  (@waits_at, @doing, @is_advised) = (none, walk(@corner, @destination()), false)
}

fn walk(from: CornerId, to: CornerId) -> Doing {
  match next_on_foot(from, to) {
    some(next) => :walking(city.street_between(from, next) else panic("a walk has a gap"), 0)

    // Their market has moved to the very corner where they were waving.
    none => :resting(wait_ticks)
  }
}
