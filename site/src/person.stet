// A passenger, who goes to market and home again, and learns where to find a ride. The viewer is
// a passenger too, and what only they do is at the end.
import random { Rng }
import ./city { CornerId, StreetId }
import ./clock { ticks_per_second }
import ./memories { Memories }
import ./notebook { Call }
import ./ways { next_on_foot, walking_distance }

// Nobody waits for a truck to save a walk of fewer paces than this.
const short_walk = 260

// People glance round for a truck at any corner, and wait far longer at one that they've chosen.
const glance_ticks = 3 * ticks_per_second
const wait_ticks = 36 * ticks_per_second

// Only the viewer goes on a `trip`.
pub type Errand = to_market | to_home | trip(Trip)

// Where someone means to wait for a truck. With no corner in mind, they glance round at each one
// `on_the_way`. Only the viewer is ever `advised`.
pub type WaitingPlace = on_the_way | chosen(CornerId) | advised(CornerId)

fn WaitingPlace.corner(self) -> CornerId? {
  match self {
    :on_the_way => none
    :chosen(corner) | :advised(corner) => corner
  }
}

fn chosen(corner: CornerId?) -> WaitingPlace { :chosen(corner else return :on_the_way) }

// Only the viewer stays where they've `arrived`, or is `away` from the streets.
pub type Doing =
  | resting(ticks_left: Int)
  | walking(street: StreetId, progress: Int)
  | waving(ticks_left: Int)
  | riding
  | arrived
  | away

// `corner` is the last one that they were at.
pub type Person {
  pub readonly home: CornerId,
  pub readonly market: CornerId,
  pub readonly pace: Int,
  pub readonly corner: CornerId,
  pub readonly errand: Errand = :to_home,
  pub readonly doing: Doing,
  pub readonly waits_at: WaitingPlace = :on_the_way,
  memories: Memories = Memories.new(),
}
  // Only the viewer waves for a ride to somewhere that's a short walk away, or no walk at all.
  claim if @doing is :waving(_) and @errand is not :trip(_) {
    walking_distance(@corner, if @errand == :to_market { @market } else { @home }) >= short_walk
  }
  // Nobody starts or stops riding but by getting on or off.
  claim every pub method except [get_on, get_off] { (@doing == :riding) == (old @doing == :riding) }
  // Only the viewer is ever advised.
  claim if @is_advised() { @errand is :trip(_) }
  // The viewer never rests, and so never sets out on another errand.
  claim if @errand is :trip(_) { @doing is not :resting(_) }
  // Whoever has called off their trip is never on foot again, and has no advice to follow.
  claim if @has_called_off() { @doing is :riding | :away and not @is_advised() }
  claim every method except [call_off] { @has_called_off() == old @has_called_off() }
  // Nothing but getting off again makes the viewer forget where they were set down.
  claim every method except [get_off, get_off_on_trip] { @set_down_at() == old @set_down_at() }

// What anybody in the street can see. `blossom` says how much each corner has flowered, from 0 to
// 100.
pub data Surroundings { blossom: [Int], is_night: Bool }

// Some people begin the day at home, and some are at their market already.
pub fn Person.new(home: CornerId, market: CornerId, edit rng: Rng) -> Person {
  (errand, corner) = if rng.below(3) == 0 {
    (Errand.to_market, market)
  } else {
    (Errand.to_home, home)
  }

  Person { home, market, pace: rng.between(2, 3), corner, errand, doing: :resting(rng.below(400)) }
}

pub fn Person.destination(self) -> CornerId {
  match @errand {
    :to_market => @market
    :to_home => @home
    :trip(trip) => trip.destination
  }
}

pub fn Person.call(self) -> Call? {
  claim (result is not none) == (@doing is :waving(_))
  claim if result is some(call) {
    call.corner == @corner and call.destination == @destination()
  }

  if @doing is :waving(_) { Call { corner: @corner, destination: @destination() } } else { none }
}

// The corner where someone on foot is waving, or the next that they'll reach.
pub fn Person.here(self) -> CornerId? {
  match @doing {
    :waving(_) => @corner
    :walking(street, _) => city.streets[street].other_end(@corner)
    :resting(_) | :riding | :arrived | :away => none
  }
}

pub fn Person.is_at_market(self) -> Bool { @errand == :to_market and @doing is :resting(_) }

// Whether the next corner where someone may wave is at most this long a walk from their
// destination. They wave where they mean to wait, or else wherever there's more than a short walk
// left.
spec fn Person.looks_within(self, paces: Int) -> Bool {
  match @doing {
    :waving(_) => walking_distance(@corner, @destination()) <= paces
    :walking(street, _) => if @waits_at.corner() is some(corner) {
      walking_distance(corner, @destination()) <= paces
    } else {
      to_go = walking_distance(city.streets[street].other_end(@corner), @destination())
      to_go <= paces or to_go < short_walk
    }
    :resting(_) | :riding | :arrived | :away => true
  }
}

pub fn Person.step(edit self, around: Surroundings, edit rng: Rng) {
  // Until they've arrived, nobody comes to look for a ride any farther back than they meant to.
  claim if old @doing is not :resting(_) {
    @destination() == old @destination() and every paces: Int {
      if (old self).looks_within(paces) { @looks_within(paces) }
    }
  }

  // Whoever is walking to an advised corner waves nowhere else, and has 36 seconds there.
  claim if old @waits_at is :advised(corner) and old @doing is :walking(_, _) {
    @waits_at == :advised(corner)
      and if @doing is :waving(left) { @corner == corner and left == 360 }
  }

  match @doing {
    :resting(0) => @set_out(around, edit rng)
    :resting(left) => @doing = :resting(left - 1)
    :waving(0) => @give_up()
    :waving(left) => @doing = :waving(left - 1)
    :walking(street, progress) if progress + @pace < city.streets[street].length =>
      @doing = :walking(street, progress + @pace)
    :walking(street, _) if @waits_at is :advised(corner) =>
      @head_for_advised(city.streets[street].other_end(@corner), corner)
    :walking(street, _) => @reach(city.streets[street].other_end(@corner), around, edit rng)
    :riding | :arrived | :away => {}
  }
}

pub fn Person.get_on(edit self, stop: CornerId) {
  @memories.picked_up(@corner, stop)
  (@doing, @waits_at) = (:riding, :on_the_way)
}

pub fn Person.get_off(edit self, corner: CornerId, around: Surroundings, edit rng: Rng) {
  claim @doing != :riding and @corner == corner
  claim if @errand is :trip(trip) { trip.set_down_at == corner }

  // Nobody doubles back for a second ride, to a corner that's a longer walk from their destination.
  claim @looks_within(walking_distance(corner, @destination()))
  claim if @waits_at.corner() is some(next) {
    walking_distance(next, @destination()) <= walking_distance(corner, @destination())
  }

  match @errand {
    :to_market | :to_home => @go_on_from(corner, around, edit rng)
    :trip(trip) => @get_off_on_trip(trip, corner, around, edit rng)
  }
}

// Someone who's set down far from where they're going looks for a second ride.
fn Person.go_on_from(edit self, corner: CornerId, around: Surroundings, edit rng: Rng) {
  proved require not @has_called_off()

  @waits_at = chosen(@memories.best_corner(corner, @destination(), is_onward_only: true))
  @reach(corner, around, edit rng)
}

// Someone who's on the way to their old market heads for the new one from the next corner, or stops
// waving if it's too near to be worth a ride. Someone who's at the old one already packs up.
pub fn Person.change_market(edit self, market: CornerId) {
  claim if market != old @market and @destination() == old @destination() {
    every paces: Int {
      if (old self).looks_within(paces) { @looks_within(paces) }
    }
  }

  if @doing is :resting(left) { @doing = :resting(left / 4) }
  if @errand == :to_market {
    @waits_at = :on_the_way
    is_near = walking_distance(@corner, market) < short_walk
    if @doing is :waving(_) and is_near {
      @doing = if @corner == market { :resting(wait_ticks) } else { walk(@corner, market) }
    }
  }

  @market = market
}

// A market is a natural place to wait, even for someone who's never had a ride from it.
fn Person.set_out(edit self, around: Surroundings, edit rng: Rng) {
  proved require @doing is :resting(_)

  @errand = if @errand == :to_home { :to_market } else { :to_home }
  var corner = @memories.best_corner(@corner, @destination())
  if corner is none {
    corner = if @corner == @market { @market } else { @brightest_corner(around) }
  }

  @waits_at = chosen(corner)
  @reach(@corner, around, edit rng)
}

// Someone with no ride to remember tries whichever corner in sight has flowered the most.
fn Person.brightest_corner(self, around: Surroundings) -> CornerId? {
  in_sight = city.exits[@corner].map(street => city.streets[street].other_end(@corner)) + [@corner]
  in_sight
    .filter(corner => around.blossom[corner] >= 20 and corner != @destination())
    .max_by(corner => around.blossom[corner])
}

// Someone comes to a corner, and stays there, waves or walks on.
fn Person.reach(edit self, corner: CornerId, around: Surroundings, edit rng: Rng) {
  proved require not @has_called_off() and not @is_advised()

  to_go = walking_distance(corner, @destination())
  if to_go < short_walk { @waits_at = :on_the_way }

  doing: Doing = if to_go == 0 {
    @rest(around, edit rng)
  } else if @waits_at == :chosen(corner) {
    :waving(wait_ticks + rng.below(wait_ticks / 4))
  } else if @waits_at == :on_the_way and to_go >= short_walk {
    :waving(glance_ticks + around.blossom[corner] + rng.below(glance_ticks))
  } else {
    walk(corner, @waits_at.corner() else @destination())
  }

  (@corner, @doing) = (corner, doing)
}

fn Person.rest(self, around: Surroundings, edit rng: Rng) -> Doing {
  if @errand is :trip(_) { return :arrived }

  most_seconds = if @errand == :to_home and around.is_night { 70 } else { 26 }
  :resting(rng.between(6, most_seconds) * ticks_per_second + rng.below(ticks_per_second))
}

fn Person.give_up(edit self) {
  proved require @doing is :waving(_)

  if @waits_at.corner() == @corner { @memories.let_down(@corner) }
  (@waits_at, @doing) = (:on_the_way, walk(@corner, @destination()))
}

fn walk(from: CornerId, to: CornerId) -> Doing {
  next = next_on_foot(from, to) else panic("a walk ends where it begins")
  :walking(city.street_between(from, next) else panic("a walk has a gap"), 0)
}

// ## The viewer

// What the viewer keeps from one wave to the next. `set_down_at` is where their last ride ended. If
// the trip `is_called_off`, they're away, or will be when they get off.
pub data Trip { destination: CornerId, set_down_at: CornerId? = none, is_called_off: Bool = false }

// The viewer, before they've come out into the street.
pub fn Person.viewer_away() -> Person {
  Person { home: 0, market: 0, pace: 3, corner: 0, doing: :away }
}

// The viewer, waving for a ride. If none comes, they set off on foot as anyone would.
pub fn Person.viewer_waving(corner: CornerId, destination: CornerId) -> Person {
  Person {
    ..Person.viewer_away(),
    corner,
    errand: :trip(Trip { destination }),
    doing: :waving(wait_ticks),
    waits_at: :chosen(corner),
  }
}

pub fn Person.set_down_at(self) -> CornerId? {
  if @errand is :trip(trip) { trip.set_down_at } else { none }
}

pub fn Person.has_called_off(self) -> Bool { @errand is :trip(trip) and trip.is_called_off }

// Advice lasts until they ride or give up, which is when anyone drops their waiting place.
pub fn Person.is_advised(self) -> Bool { @waits_at is :advised(_) }

pub fn Person.advised_corner(self) -> CornerId? {
  if @waits_at is :advised(corner) { corner } else { none }
}

// The viewer finishes any street that they're on, and then makes for this corner.
pub fn Person.take_advice(edit self, corner: CornerId) {
  proved require @errand is :trip(_) and not @has_called_off()
  claim @advised_corner() == corner and @destination() == old @destination()
  claim @looks_within(walking_distance(corner, @destination()))

  @waits_at = :advised(corner)
  if @doing is :waving(_) { @head_for_advised(@corner, corner) }
}

// The viewer waves at the advised corner however short a walk is left, and nowhere on the way. It's
// nearer than their destination, so they can't arrive first.
fn Person.head_for_advised(edit self, from: CornerId, advised: CornerId) {
  proved require @is_advised()

  (@corner, @doing) =
    (from, if from == advised { :waving(wait_ticks) } else { walk(from, advised) })
}

// The viewer leaves the streets. If they're aboard, that has to wait until they get off.
pub fn Person.call_off(edit self) {
  claim @has_called_off() and @destination() == old @destination()

  trip = Trip { destination: @destination(), set_down_at: @set_down_at(), is_called_off: true }
  (@errand, @waits_at) = (:trip(trip), :on_the_way)
  if @doing != :riding { @doing = :away }
}

fn Person.get_off_on_trip(
  edit self,
  trip: Trip,
  corner: CornerId,
  around: Surroundings,
  edit rng: Rng,
) {
  proved require @errand == :trip(trip)

  @errand = :trip(Trip { ..trip, set_down_at: corner })
  if trip.is_called_off {
    (@corner, @doing, @waits_at) = (corner, :away, :on_the_way)
  } else {
    @go_on_from(corner, around, edit rng)
  }
}
