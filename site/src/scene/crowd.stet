// Where the people are in the picture. Each figure makes its own way to the place that the town has
// for it, so that a crowd spreads along the curb and riders step up to their truck.
import math
import shading { Vec2, exp, fract, mix, saturate, sign, vec2 }
import ../city { CornerId }
import ../person { Person }
import ../town { Town }
import ./looks
import ./roads
import ./traffic { Vehicle }

// `at` is under the feet. `stride` is an angle that turns as they walk. `walking`, `waving` and
// `presence` run from 0 to 1, and someone with no presence is indoors or in a truck.
pub data Figure {
  at: Vec2,
  luck: F32,
  facing: F32 = 1,
  stride: F32 = 0,
  walking: F32 = 0,
  waving: F32 = 0,
  presence: F32 = 0,
  has_basket: Bool = false,
}

pub fn gather(town: Town) -> List<Figure> {
  List.filled_by(town.people.size, id => {
    (person, luck) = (town.people[id], looks.luck_of(id))
    Figure {
      at: place_for(person, luck, 0),
      luck,
      presence: if is_outdoors(person) { 1 } else { 0 },
    }
  })
}

// `lead` is how far the picture is into the town's next tick.
pub fn follow(
  edit figures: List<Figure>,
  town: Town,
  vehicles: [Vehicle],
  lead: F32,
  seconds: F32,
) {
  for id, person in town.people {
    if person.doing == :riding { continue }

    // A viewer who leaves the streets fades out where they are.
    figure = figures[id]
    goal = if person.doing == :away { figure.at } else { place_for(person, figure.luck, lead) }
    figures[id].approach(goal, person, seconds)
  }

  for id, driver in town.drivers {
    pose = vehicles[id].pose
    tailgate = pose.at - vec2(1, pose.slope) * pose.facing * 24
    for rider in driver.truck.riders {
      figures[rider.id].approach(tailgate, town.people[rider.id], seconds)
    }
  }
}

fn is_outdoors(person: Person) -> Bool {
  person.doing is :walking(_, _) | :waving(_) | :arrived or person.is_at_market()
}

fn place_for(person: Person, luck: F32, lead: F32) -> Vec2 {
  across = fract(luck * 23)
  if person.doing is :walking(street, progress) {
    road = roads.all[street]
    lane = if road.surface == :stairs { vec2(across * 8 - 4, 0) } else { vec2(0, across * 16 - 8) }
    return road.point(
      roads.share_of(street, person.corner, F32(progress) + F32(person.pace) * lead)
    ) + lane
  }

  if person.errand is :trip(_) { return roads.place_of(person.corner) + vec2(0, 10) }
  if person.doing is :waving(_) {
    return curbside(person.corner, luck, 60) + vec2(0, across * 17 - 7)
  }

  if person.is_at_market() {
    return curbside(person.corner, luck, 86) - vec2(0, 9 + across * 5)
  }

  curbside(person.corner, luck, 60) - vec2(0, 16)
}

// Someone's own spot on one of the roads from a corner, up to `farthest` paces along it.
fn curbside(corner: CornerId, luck: F32, farthest: F32) -> Vec2 {
  street = roads.paved_exit(corner, fract(luck * 41))
  roads.all[street].point(roads.share_of(street, corner, fract(luck * 97) * farthest))
}

fn Figure.approach(edit self, goal: Vec2, person: Person, seconds: F32) {
  // People hurry to a truck. They can be anywhere at once when they're out of sight, and so can
  // the viewer, who's put down wherever they like.
  is_riding = person.doing == :riding
  gap = goal - @at
  top_speed: F32 = if is_riding { 160 } else { 44 + max(gap.length() - 70, 0) * 4 }
  distance = min(gap.length() * (1 - exp(seconds * -7)), top_speed * seconds)
  @at = if @presence == 0 or gap.length() > 150 {
    goal
  } else {
    @at + gap.normalize_or_zero() * distance
  }

  ease = 1 - exp(seconds * -8)
  @stride = (@stride + distance * 0.42) % (math.tau * 100)
  @walking = mix(@walking, saturate(gap.length() / 2), ease)
  @waving = mix(@waving, if person.doing is :waving(_) { 1 - @walking } else { 0 }, ease)
  if gap.x.abs() > 1 { @facing = sign(gap.x) }

  is_arriving = not is_riding and gap.length() > 12 and @presence > 0
  @presence = saturate(
    @presence + (if is_outdoors(person) or is_arriving { 3 * seconds } else { -2.5 * seconds })
  )
  if is_outdoors(person) {
    @has_basket = person.errand == :to_market and fract(@luck * 19) < 0.6
  }
}
