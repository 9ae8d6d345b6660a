// An inspector, who holds every tick of a town to the rules in README.md. It works out what has
// happened by comparing the town before and after, and takes nobody's own account of it on trust.
import ./city { CornerId, StreetId }
import ./notebook { Call }
import ./town { Town, viewer }
import ./truck { Truck }
import ./ways { walking_distance }

// A driver who's racing on the level covers this many paces in a tick.
const top_speed = 14

// The viewer is heard as this many people.
const viewer_voices = 7

pub data Inspector { town: Town }

pub fn Inspector.new(seed: Int) -> Inspector {
  town = Town.new(seed)
  expect town.drivers.all(driver => driver.truck.notebook.traveled.is_empty())
  Inspector { town }
}

pub fn Inspector.watch(edit self, ticks: Int) {
  for _ in 0..ticks {
    before = @town
    @town.step()
    check_seats(@town)
    check_fares(before, @town)
    calls = calls_between(before, @town)
    for id, driver in @town.drivers {
      check_driving(before.drivers[id].truck, driver.truck, before.closed)
      check_notebook(before.drivers[id].truck, driver.truck, calls)
    }
  }
}

// ## Riding

// Those who are riding are just those who have a seat, and nobody has two.
fn check_seats(town: Town) {
  seated = town.drivers.flat_map(driver => driver.truck.riders.map(rider => rider.id))
  expect Set.of(seated).size == seated.size
  expect seated.all(id => town.people[id].doing == :riding)
  expect town.people.count(person => person.doing == :riding) == seated.size
}

// Whoever has started riding was waving at the truck's corner, has paid its driver, and is being
// taken nearer to where they were going. Nobody else has lost a coin.
fn check_fares(before: Town, after: Town) {
  for id, person in before.people {
    paid = before.money.riders[id] - after.money.riders[id]
    if person.doing == :riding or after.people[id].doing != :riding {
      expect paid <= 0 or after.payments.any(payment => payment.rider == id)
      continue
    }

    driver = after.drivers.first_where(one => one.truck.riders.any(rider => rider.id == id))
      else panic("a rider has no seat")
    stop = driver.truck.riders[driver.truck.riders.size - 1].stop
    (corner, destination) = (after.people[id].corner, after.people[id].destination())
    expect driver.truck.corner == corner
    expect city.squared_distance(stop, destination) < city.squared_distance(corner, destination)
    expect walking_distance(stop, destination) < walking_distance(corner, destination)
    expect 1 <= paid <= 3
    expect after.money.drivers[driver.truck.driver]
      == before.money.drivers[driver.truck.driver] + paid
  }
}

// ## Driving

fn road_between(from: CornerId, to: CornerId) -> StreetId {
  street = city.street_between(from, to) else panic("a truck has left the road")
  expect from != to and city.streets[street].surface != :stairs
  street
}

fn roads_ahead(truck: Truck) -> List<StreetId> {
  corners = [truck.corner] + truck.route
  List.filled_by(truck.route.size, k => road_between(corners[k], corners[k + 1]))
}

// A truck's round is a real way along the roads. It sets off only along an open one, and gets to
// the next corner only by driving the whole street.
fn check_driving(was: Truck, now: Truck, closed: Set<StreetId>) {
  expect roads_ahead(now).size == now.route.size
  if was.corner == now.corner and was.progress == 0 and now.progress == 0 { return }

  street = road_between(was.corner, was.route[0])
  expect was.progress > 0 or not closed.has(street)
  if was.corner == now.corner {
    expect now.route == was.route and was.progress < now.progress <= was.progress + top_speed
  } else {
    expect (now.corner, now.progress) == (was.route[0], 0)
    expect was.progress + top_speed >= city.streets[street].length
  }
}

// ## Learning

// People move first in a tick, and then the trucks all move at once. So someone who has just
// boarded was still waving for the trucks of this tick, and someone who has just got off wasn't yet.
fn calls_between(before: Town, after: Town) -> List<Call> {
  var calls = List<Call>()
  for id, person in after.people {
    if before.people[id].doing == :riding or person.doing is not :waving(_) | :riding { continue }
    call = Call { corner: person.corner, destination: person.destination() }
    calls.grow_by(if id == viewer { viewer_voices } else { 1 }, call)
  }

  calls
}

// A notebook gains just the street that its truck has finished, and the calls at the end of it.
fn check_notebook(was: Truck, now: Truck, calls: [Call]) {
  if was.corner == now.corner {
    expect now.notebook == was.notebook
    return
  }

  var traveled = copy was.notebook.traveled, pages = copy was.notebook.pages
  traveled.add(road_between(was.corner, now.corner))
  for edit demand in pages[now.corner] { demand = demand * 2 / 3 }
  for call in calls {
    if call.corner == now.corner { pages[now.corner][call.destination] += 100 }
  }

  expect now.notebook.traveled == traveled
  expect now.notebook.pages == pages
}
