// What the page says about the town in words and figures.
import fields
import ./advice { Advice }
import ./city { CornerId, name_of }
import ./clock
import ./driver { Driver }
import ./liveries
import ./outlook
import ./purses { DriverId }
import ./town { Town, viewer }

pub data Census { day: Int, time: Text, walking: Int, waiting: Int, riding: Int, fares: Int }

pub fn census(town: Town) -> Census {
  Census {
    day: clock.day(town.tick),
    time: clock.time_of_day(town.tick),
    walking: town.people.count(person => person.doing is :walking(_, _)),
    waiting: town.people.count(person => person.doing is :waving(_)),
    riding: town.people.count(person => person.doing == :riding),
    fares: town.rides,
  }
}

// The first corner of a wave. `ends` has where its trucks have been bound, and how many for each.
pub data Pick { corner: CornerId, waving: Int, ends: List<(CornerId, Int)> }

pub fn pick(town: Town, corner: CornerId) -> Pick {
  ends = outlook.ends_from(corner, town.departures.recall())
  Pick {
    corner,
    waving: town.people.count(person => person.call()?.corner == corner),
    ends: ends.map(end => (end.corner, Int(end.routes.size))),
  }
}

pub fn Pick.named(self) -> List<CornerId> { @ends.map(((end, _)) => end) + [@corner] }

// How the viewer's own journey is going. `advice` is none unless they can ask for it, and says so
// if there's none to take. `named` has the corners in all of that.
pub data Trip {
  news: Text,
  coins: Int,
  advice: Text?,
  can_take_advice: Bool,
  has_arrived: Bool,
  is_called_off: Bool,
  named: List<CornerId>,
}

pub fn trip(town: Town) -> Trip? {
  (you, coins) = (town.people[viewer], town.money.riders[viewer])
  if you.doing == :away { return none }
  var named = List<CornerId>()
  news = trip_news(town, edit named)
  (advice, is_waving) = (town.advice(), you.doing is :waving(_))
  words = town.asker().map(_ => advice_in_words(advice, is_waving, edit named))
  Trip {
    news,
    coins,
    advice: words,
    can_take_advice: advice is not none,
    has_arrived: you.doing == :arrived,
    is_called_off: you.has_called_off(),
    named,
  }
}

// A corner's name, for a card. The corner goes on the list of those that the map has to name.
fn mention(corner: CornerId, edit named: List<CornerId>) -> Text {
  named.push(corner)
  name_of(corner)
}

fn trip_news(town: Town, edit named: List<CornerId>) -> Text {
  you = town.people[viewer]
  if you.doing == :riding { return riding_news(town, edit named) }
  if you.doing is :waving(_) {
    here = mention(you.corner, edit named)
    if town.money.riders[viewer] < 3 and not you.is_advised() {
      return "You're waving at {here}, but may be short of the fare. Any market will pay you."
    }

    there = mention(you.destination(), edit named)
    if you.is_advised() {
      return "You're waving at {here}, as advised, for a ride toward {there}."
    }

    return "You're waving at {here}, for a truck with room that's heading toward {there}."
  }

  there = mention(you.destination(), edit named)
  if you.doing is not :walking(_, _) { return "You've arrived at {there}." }
  corner = you.advised_corner() else return "You're walking on toward {there}."
  "You're walking to {mention(corner, edit named)}, to wave there for a ride toward {there}."
}

fn advice_in_words(given: Advice?, is_waving: Bool, edit named: List<CornerId>) -> Text {
  advice = given else return "No truck that you could take has gone your way lately."
  (corner, paces) = (mention(advice.corner, edit named), advice.paces.with_commas())
  place = match (advice.paces, is_waving) {
    (0, true) => "Best to stay here at {corner}"
    (0, false) => "Best to wait at {corner}, the next corner"
    (_, true) => "Best to wait at {corner}, {paces} paces away"
    (_, false) => "Best to wait at {corner}, {paces} paces from the next corner"
  }

  departures = advice.count.with_noun("departure", "departures")
  ride = "to {mention(advice.stop, edit named)} for {advice.fare.with_noun("coin", "coins")}"
  "{place}. {departures} went your way, {if advice.count > 1 { "the latest " } else { "" }}{ride}."
}

fn riding_news(town: Town, edit named: List<CornerId>) -> Text {
  for id, driver in town.drivers {
    seat = driver.truck.riders.first_where(rider => rider.id == viewer) else continue
    (motto, stop) = (liveries.of(id).motto, mention(seat.stop, edit named))
    if town.people[viewer].has_called_off() {
      return "Your trip is called off. You'll leave when {motto} sets you down at {stop}."
    }

    return "You're aboard {motto}, as far as {stop}."
  }

  panic("the viewer is riding, and has no seat")
}

// What to tell the viewer if a barrier has put them off in the last tick.
pub fn refund_news(town: Town) -> Text? {
  refund = try town.refunds.first_where(paid => paid.rider == viewer)
  "A barrier ended your ride, so you got {refund.fare.with_noun("coin", "coins")} back."
}

// `streets` counts those that the driver has traveled. `named` is the corner in their `thought`.
pub data Profile {
  id: DriverId,
  motto: Text,
  riders: Int,
  seats: Int,
  streets: Int,
  takings: Int,
  thought: Text,
  named: CornerId,
}

pub Profile is fields.Fields

pub fn profile(driver: Driver) -> Profile {
  truck = driver.truck
  Profile {
    id: truck.driver,
    motto: liveries.of(truck.driver).motto,
    riders: truck.riders.size,
    seats: truck.seats,
    streets: truck.notebook.traveled.size,
    takings: driver.takings,
    thought: thought_of(driver),
    named: corner_in_mind(driver),
  }
}

// Where they're held up, or else where they're bound.
fn corner_in_mind(driver: Driver) -> CornerId {
  truck = driver.truck
  if driver.doing is :stuck | :waiting(_) {
    truck.corner
  } else {
    truck.route.last() else truck.corner
  }
}

fn thought_of(driver: Driver) -> Text {
  (truck, corner) = (driver.truck, name_of(corner_in_mind(driver)))
  match driver.doing {
    :stuck => "Shut in at {corner}, with a barrier on every side."
    :racing => "Racing a rival to the next corner, bound for {corner}."
    :waiting(_) if truck.free_seats() == 1 => "Room for one more! Waiting at {corner}."
    :waiting(_) => "Waiting at {corner}, with room for {truck.free_seats()} more."
    :loading(_) | :driving if truck.free_seats() == 0 => "Full, and bound for {corner}."
    :loading(_) | :driving => "Bound for {corner}, and looking for riders."
  }
}
