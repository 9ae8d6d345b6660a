// What one passenger remembers of the corners where they've been picked up.
import ./city { CornerId }
import ./truck { heads_toward }
import ./ways { walking_distance }

const most_rides = 6
const most_trust = 4

// Each past pickup makes a corner worth a walk of this many more paces.
const paces_per_trust = 70

// `trust` goes up with each ride from `corner`, and down with each wait there that came to nothing.
pub data Ride { corner: CornerId, stop: CornerId, trust: Int }

// The latest ride is last.
pub type Memories { rides: List<Ride> = [] }

pub fn Memories.new() -> Memories { Memories {} }

pub fn Memories.picked_up(edit self, corner: CornerId, stop: CornerId) {
  var trust = 1
  if @rides.find_where(ride => ride.corner == corner and ride.stop == stop) is some(known) {
    trust = min(@rides.remove(known).trust + 1, most_trust)
  }

  if @rides.size == most_rides { _ = @rides.remove(0) }
  @rides.push(Ride { corner, stop, trust })
}

pub fn Memories.let_down(edit self, corner: CornerId) {
  for edit ride in @rides {
    if ride.corner == corner { ride.trust -= 1 }
  }

  @rides.retain(ride => ride.trust > 0)
}

// The remembered corner that's most worth walking to, if a ride from any of them would help.
// With `is_onward_only`, it's no longer a walk from the destination than `here` is.
pub fn Memories.best_corner(
  self,
  here: CornerId,
  destination: CornerId,
  is_onward_only: Bool = false,
) -> CornerId? {
  claim if result is some(corner) { @rides.any(ride => ride.corner == corner) }

  helpful = @rides.filter(ride => {
    is_onward = walking_distance(ride.corner, destination) <= walking_distance(here, destination)
    ride.helps(here, destination) and (is_onward or not is_onward_only)
  })

  best = try helpful.min_by(ride => ride.walk(here, destination) - ride.trust * paces_per_trust)
  best.corner
}

// The paces that would still have to be walked, at both ends of this ride.
fn Ride.walk(self, here: CornerId, destination: CornerId) -> Int {
  walking_distance(here, @corner) + walking_distance(@stop, destination)
}

fn Ride.helps(self, here: CornerId, destination: CornerId) -> Bool {
  heads_toward(@corner, @stop, destination)
    and @walk(here, destination) * 4 < walking_distance(here, destination) * 3
}
