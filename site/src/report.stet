// What the page says about the town in words and figures.
import ./clock
import ./town { Town }

pub data Census { day: Int, time: Text, walking: Int, waiting: Int, riding: Int, fares: Int }

pub fn census(town: Town) -> Census {
  Census {
    day: clock.day(town.tick),
    time: clock.time_of_day(town.tick),
    walking: town.people.count(person => person.doing is :walking(_, _)),
    waiting: town.people.count(person => person.doing is :waving(_)),
    riding: town.people.count(person => person.doing == :riding),
    fares: town.rides,
  }
}
