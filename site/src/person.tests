import ./helpers { at }

const bare: List<Int> = List.filled(city.corner_count, 0)

// Someone who lives at the west end of the waterfront, and sells at the east end.
fn commuter() -> Person {
  Person {
    home: at("Lanbi"),
    market: at("Limyè"),
    pace: 3,
    corner: at("Lanbi"),
    doing: :resting(0),
  }
}

fn step_until(edit person: Person, blossom: [Int], is_done: fn(Person) -> Bool) {
  var rng = random.new(1)
  for _ in 0..5000 {
    person.step(Surroundings { blossom, is_night: false }, edit rng)
    if is_done(person) { return }
  }

  panic("it never happened")
}

fn is_waving(person: Person) -> Bool { person.call() is not none }

pub fn waving_for_market(corner: Str, market: Str) -> Person {
  var person = Person { ..commuter(), home: at(corner), market: at(market), corner: at(corner) }
  step_until(edit person, bare, is_waving)
  person
}

test "with no truck to take, someone walks to market and home again" {
  var person = commuter()
  step_until(edit person, bare, walker => walker.is_at_market())
  expect person.corner == at("Limyè")
  step_until(edit person, bare, walker => walker.errand == :to_home and walker.doing is :resting(_))
  expect person.corner == at("Lanbi")
}

test "someone walks to where they were picked up before, even away from their destination" {
  var person = commuter()
  person.memories.picked_up(at("Kokoye"), at("Koray"))
  step_until(edit person, bare, is_waving)
  expect person.call() == Call { corner: at("Kokoye"), destination: at("Limyè") }
}

test "a ride that went the other way is no reason to walk to its corner" {
  var person = commuter()
  person.memories.picked_up(at("Kannòt"), at("Kajou"))
  step_until(edit person, bare, is_waving)
  expect person.corner == at("Lanbi")
}

test "of two remembered corners, the one that has given more rides is worth a longer walk" {
  var person = commuter()
  for name in ["Pechè", "Kannòt"] { person.memories.picked_up(at(name), at("Limyè")) }
  expect person.memories.best_corner(at("Lanbi"), at("Limyè")) == at("Pechè")
  for _ in 0..3 { person.memories.picked_up(at("Kannòt"), at("Limyè")) }
  expect person.memories.best_corner(at("Lanbi"), at("Limyè")) == at("Kannòt")
}

test "a corner where no truck comes is forgotten" {
  var person = commuter()
  person.memories.picked_up(at("Pechè"), at("Limyè"))
  step_until(edit person, bare, walker => walker.is_at_market())
  expect person.memories.best_corner(at("Lanbi"), at("Limyè")) is none
}

test "a newcomer tries a corner in sight that has flowered" {
  var person = commuter(), blossom = bare
  blossom[at("Pechè")] = 60
  step_until(edit person, blossom, is_waving)
  expect person.corner == at("Pechè")
}

// Someone who's about to set out for Kafe, and remembers just one ride, from Bèlè to there.
fn bound_for_kafe(home: Str) -> Person {
  var person = Person { ..commuter(), home: at(home), market: at("Kafe"), corner: at(home) }
  person.memories.picked_up(at("Bèlè"), at("Kafe"))
  person
}

fn ride_to(edit person: Person, stop: Str) {
  var rng = random.new(1)
  person.get_on(at(stop))
  person.get_off(at(stop), Surroundings { blossom: bare, is_night: false }, edit rng)
}

test "someone who's set down on the way goes on from there, and not back for the same ride" {
  var person = bound_for_kafe("Bèlè")
  step_until(edit person, bare, is_waving)
  expect person.corner == at("Bèlè")
  ride_to(edit person, "Lekòl")
  for next in ["Kakawo", "Kafe"] {
    last = person.corner
    step_until(edit person, bare, walker => walker.corner != last)
    expect city.name_of(person.corner) == next
  }

  expect person.is_at_market()
}

test "someone who hasn't ridden yet still walks back to a corner that they remember" {
  var person = bound_for_kafe("Lekòl")
  step_until(edit person, bare, is_waving)
  expect person.corner == at("Bèlè") and person.waits_at == :chosen(at("Bèlè"))
}

test "someone who's set down passes over a favorite corner behind them, for one that's ahead" {
  var person = bound_for_kafe("Bèlè")
  for _ in 0..3 { person.memories.picked_up(at("Bèlè"), at("Kafe")) }
  person.memories.picked_up(at("Kakawo"), at("Kafe"))
  step_until(edit person, bare, is_waving)
  expect person.memories.best_corner(at("Lekòl"), at("Kafe")) == at("Bèlè")
  ride_to(edit person, "Lekòl")
  expect person.waits_at == :chosen(at("Kakawo"))
}

test "someone who's set down at a corner that they remember waits there" {
  var person = bound_for_kafe("Bèlè")
  person.memories.picked_up(at("Lekòl"), at("Kafe"))
  step_until(edit person, bare, is_waving)
  ride_to(edit person, "Lekòl")
  expect is_waving(person) and person.waits_at == :chosen(at("Lekòl"))
}

test "someone who's set down may go on to a corner that's an equal walk from their destination" {
  var person = Person.viewer_waving(at("Tèt Mòn"), at("Bèlè"))
  expect walking_distance(at("Kafe"), at("Bèlè")) == walking_distance(at("Vaniy"), at("Bèlè"))
  person.memories.picked_up(at("Vaniy"), at("Bèlè"))
  ride_to(edit person, "Kafe")
  step_until(edit person, bare, is_waving)
  expect person.corner == at("Vaniy")
}

test "someone who has ridden and arrived may walk the wrong way again on their next journey" {
  var person = bound_for_kafe("Lekòl")
  step_until(edit person, bare, is_waving)
  ride_to(edit person, "Kafe")
  step_until(edit person, bare, is_waving)
  ride_to(edit person, "Lekòl")
  step_until(edit person, bare, is_waving)
  expect person.call() == Call { corner: at("Bèlè"), destination: at("Kafe") }
}

test "once set down, nobody waves at a corner that's a longer walk from their destination" (
  home: CornerId,
  market: CornerId,
  remembered: List<CornerId>,
  seed: u8,
) {
  var rng = random.new(seed)
  var person = Person.new(home, market, edit rng)
  for corner in remembered {
    person.memories.picked_up(corner, [home, market][rng.below(2)])
  }

  blossom = List.filled_by(city.corner_count, _ => rng.below(101))
  around = Surroundings { blossom, is_night: false }

  // The walk that was left when they were last set down on this journey.
  var walk_left: Int? = none
  for _ in 0..2 * clock.ticks_per_day {
    (destination, anywhere) = (person.destination(), rng.below(city.corner_count))
    if rng.below(1000) == 0 and anywhere != person.market { person.change_market(anywhere) }
    person.step(around, edit rng)
    if person.doing is :resting(_) or person.destination() != destination { walk_left = none }

    call = person.call() else continue
    if walk_left is some(most) {
      expect walking_distance(call.corner, call.destination) <= most
    }

    // A ride may end at any corner, since barriers can cut off its stop.
    if rng.below(100) == 0 {
      ride_to(edit person, city.name_of(anywhere))
      walk_left = walking_distance(anywhere, call.destination)
    }
  }
}
