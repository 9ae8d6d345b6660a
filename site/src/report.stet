// What the page says about the town in words and figures.
import fields
import ./advice { Advice }
import ./city { CornerId, name_of }
import ./clock
import ./driver { Driver }
import ./liveries
import ./outlook
import ./purses { DriverId }
import ./town { Town, viewer }

pub data Census { day: Int, time: Text, walking: Int, waiting: Int, riding: Int, fares: Int }

pub fn census(town: Town) -> Census {
  Census {
    day: clock.day(town.tick),
    time: clock.time_of_day(town.tick),
    walking: town.people.count(person => person.doing is :walking(_, _)),
    waiting: town.people.count(person => person.doing is :waving(_)),
    riding: town.people.count(person => person.doing == :riding),
    fares: town.rides,
  }
}

// The first corner of a wave. `ends` has where its trucks have been bound, and how many for each.
pub data Pick { corner: CornerId, waving: Int, ends: List<(CornerId, Int)> }

pub fn pick(town: Town, corner: CornerId) -> Pick {
  ends = outlook.ends_from(corner, town.departures.recall())
  Pick {
    corner,
    waving: town.people.count(person => person.call()?.corner == corner),
    ends: ends.map(end => (end.corner, Int(end.routes.size))),
  }
}

// How the viewer's own journey is going. `advice` is none unless they can ask for it, and says so if
// there's none to take.
pub data Trip { news: Text, coins: Int, advice: Text?, can_take_advice: Bool, has_arrived: Bool }

pub fn trip(town: Town) -> Trip? {
  (you, coins) = (town.people[viewer], town.money.riders[viewer])
  if you.errand is not :visiting(_) { return none }
  (here, there) = (name_of(you.corner), name_of(you.destination()))
  news = match you.doing {
    :waving(_) if you.is_advised => "You're waving at {here}, as advised, for a ride toward {there}."
    :waving(_) if coins < 3 =>
      "You're waving at {here}, but may be short of the fare. Any market will pay you."
    :waving(_) => "You're waving at {here}, for a truck with room that's heading toward {there}."
    :riding => riding_news(town)
    :walking(_, _) if you.advised_corner() is some(corner) =>
      "You're walking to {name_of(corner)}, to wave there for a ride toward {there}."
    :walking(_, _) => "You're walking on toward {there}."
    :resting(_) | :idle => "You've arrived at {there}."
  }

  advice = town.advice()
  Trip {
    news,
    coins,
    advice: town.asker().map(_ => advice_in_words(advice, you.doing is :waving(_))),
    can_take_advice: advice is not none,
    has_arrived: you.doing == :idle,
  }
}

fn advice_in_words(given: Advice?, is_waving: Bool) -> Text {
  advice = given else return "No truck that you could take has gone your way lately."
  (corner, paces) = (name_of(advice.corner), advice.paces.with_commas())
  place = match (advice.paces, is_waving) {
    (0, true) => "Best to stay here at {corner}"
    (0, false) => "Best to wait at {corner}, the next corner"
    (_, true) => "Best to wait at {corner}, {paces} paces away"
    (_, false) => "Best to wait at {corner}, {paces} paces from the next corner"
  }

  departures = advice.count.with_noun("departure", "departures")
  ride = "to {name_of(advice.stop)} for {advice.fare.with_noun("coin", "coins")}"
  "{place}. {departures} went your way, {if advice.count > 1 { "the latest " } else { "" }}{ride}."
}

fn riding_news(town: Town) -> Text {
  for id, driver in town.drivers {
    seat = driver.truck.riders.first_where(rider => rider.id == viewer) else continue
    return "You're aboard {liveries.of(id).motto}, as far as {name_of(seat.stop)}."
  }

  panic("the viewer is riding, and has no seat")
}

// What to tell the viewer if a barrier has put them off in the last tick.
pub fn refund_news(town: Town) -> Text? {
  refund = try town.refunds.first_where(paid => paid.rider == viewer)
  "A barrier ended your ride, so you got {refund.fare.with_noun("coin", "coins")} back."
}

// `streets` counts those that the driver has traveled.
pub data Profile {
  id: DriverId,
  motto: Text,
  riders: Int,
  seats: Int,
  streets: Int,
  takings: Int,
  thought: Text,
}

pub Profile is fields.Fields

pub fn profile(driver: Driver) -> Profile {
  truck = driver.truck
  Profile {
    id: truck.driver,
    motto: liveries.of(truck.driver).motto,
    riders: truck.riders.size,
    seats: truck.seats,
    streets: truck.notebook.traveled.size,
    takings: driver.takings,
    thought: thought_of(driver),
  }
}

fn thought_of(driver: Driver) -> Text {
  truck = driver.truck
  (here, end) = (name_of(truck.corner), name_of(truck.route.last() else truck.corner))
  match driver.doing {
    :stuck => "Shut in at {here}, with a barrier on every side."
    :racing => "Racing a rival to the next corner, bound for {end}."
    :waiting(_) if truck.free_seats() == 1 => "Room for one more! Waiting at {here}."
    :waiting(_) => "Waiting at {here}, with room for {truck.free_seats()} more."
    :loading(_) | :driving if truck.free_seats() == 0 => "Full, and bound for {end}."
    :loading(_) | :driving => "Bound for {end}, and looking for riders."
  }
}
