// What a tap on the city does. The viewer holds one tool at a time.
import shading { Vec2, vec2 }
import ./city { CornerId, StreetId, name_of }
import ./liveries
import ./purses { DriverId }
import ./scene/barriers { Barrier }
import ./scene/markets
import ./scene/roads
import ./town { Refusal, Town }

pub table Tool | label: Str | key: Str | hint: Str {
  wave         | "Wave"     | "1"      | "Pick a corner to wave down a ride. A painted route is the best bet."
  market       | "Market"   | "2"      | "Pick a corner to open a market there, or a market to close it."
  barrier      | "Barrier"  | "3"      | "Pick a street to close it to trucks, or a closed one to open it."
  follow       | "Follow"   | "4"      | "Pick a truck to see the city as its driver knows it."
}

pub type Target = corner(CornerId) | street(StreetId) | truck(DriverId)

// How many paces a tap may miss by.
const corner_reach: F32 = 85
const truck_reach: F32 = 70
const street_reach: F32 = 40

// `target` is what the tool would act on, where the pointer is now. Waving takes two taps, and
// `start` is the corner from the first.
pub type Hand {
  pub readonly tool: Tool = :wave,
  pub readonly target: Target? = none,
  pub readonly start: CornerId? = none,
  pub followed: DriverId? = none,
}

pub fn Hand.new() -> Hand { Hand {} }

pub fn Hand.take_up(edit self, tool: Tool) { (@tool, @target, @start) = (tool, none, none) }

// `trucks` has the middle of each truck in the picture.
pub fn Hand.point(edit self, place: Vec2?, town: Town, trucks: [Vec2], barred: [Barrier]) {
  @target = none
  at = place else return
  @target = match @tool {
    :wave | :market => corner_near(at, town).map(corner => Target.corner(corner))
    :barrier => street_near(at, barred).map(street => Target.street(street))
    :follow => nearest(trucks.size, truck_reach, id => (trucks[id] - at).length())
      .map(id => Target.truck(id))
  }
}

// A market is picked before whatever is behind it. Trees stand above their corners too, so this
// aims a little high.
fn corner_near(at: Vec2, town: Town) -> CornerId? {
  market = town.markets.first_where(corner => markets.covers(roads.place_of(corner), at))
  if market is not none { return market }

  nearest(
    city.corner_count,
    corner_reach,
    corner => (roads.place_of(corner) - vec2(0, 18) - at).length(),
  )
}

// A barrier is picked before the road behind it.
fn street_near(at: Vec2, barred: [Barrier]) -> StreetId? {
  if barred.first_where(barrier => barrier.covers(at)) is some(barrier) { return barrier.street }

  nearest(city.street_count, street_reach, street => {
    road = roads.all[street]
    if road.surface == :stairs { street_reach } else { road.distance(at) }
  })
}

fn nearest(count: Size, reach: F32, distance_to: fn(Int) -> F32) -> Int? {
  var best: Int? = none, least = reach
  for id in 0..count {
    distance = distance_to(id)
    if distance < least { (best, least) = (id, distance) }
  }

  best
}

// What a tap would do now.
pub fn Hand.prompt(self, town: Town) -> Text {
  if @start is some(start) {
    return match @target {
      some(:corner(end)) if end != start => "Ride from {name_of(start)} to {name_of(end)}"
      else => "Now pick where to go from {name_of(start)}."
    }
  }

  match @target else return @tool.hint {
    :corner(corner) if @tool == :wave => "Wave down a ride at {name_of(corner)}"
    :corner(corner) if town.markets.has(corner) => "Close the market at {name_of(corner)}"
    :corner(corner) => "Open a market at {name_of(corner)}"
    :street(street) if town.closed.has(street) => "Open {street_name(street)}"
    :street(street) => "Close {street_name(street)}"
    :truck(id) => "Follow {liveries.of(id).motto}"
  }
}

// Uses the tool on its target, and returns any news of that.
pub fn Hand.tap(edit self, edit town: Town) -> Text? {
  if @tool == :follow { @followed = none }
  @act(try @target, edit town) catch refusal { explain(refusal) }
}

fn Hand.act(edit self, target: Target, edit town: Town) -> Text? {
  match target {
    :corner(corner) if @tool == :wave => {
      if @start.take() is some(start) { town.wave_down(start, corner) } else { @start = corner }
      none
    }
    :corner(corner) => if town.toggle_market(corner) {
      "A market has opened at {name_of(corner)}."
    } else {
      "The market at {name_of(corner)} has packed up."
    }
    :truck(id) => {
      @followed = id
      none
    }
    :street(street) => {
      _ = town.toggle_street(street)
      none
    }
  }
}

table explain(refusal: Refusal) -> Text {
  :too_many_markets => "There are only sellers enough for six markets. Close one first."
  :last_market      => "The city needs one market. Open another first."
  :stairs           => "No truck takes the stairs."
  :already_riding   => "You're still on board. Wait for your stop."
  :already_there    => "You'd be there already. Pick two different corners."
}

fn street_name(id: StreetId) -> Text {
  street = city.streets[id]
  "the {street.surface.name} from {name_of(street.from)} to {name_of(street.to)}"
}
