// Which corners' names show on the map, and where. They're text over the canvas, so that neither
// zoom nor night changes them, and their places are in pixels.
import shading { Camera2d, Vec2, vec2 }
import ./city { CornerId }
import ./scene/roads
import ./world { World }

// style.css keeps each label within this much room.
const height: F32 = 19
const letter_width: F32 = 7.6
const padding: F32 = 12

// A label hangs this many paces below its corner, clear of the people there.
const drop: F32 = 19

// The ways to move a label that has no room, from the least to the most. They reach far enough for
// every corner to be named in the smallest window.
const nudges: List<Vec2> = List
  .filled_by(49 * 25, k => vec2(F32(k % 49 - 24) * 16, F32(12 - k / 49) * height))
  .sorted_by(nudge => nudge.length())

// `at` is the label's middle. One that `is_moved` needs a line to its corner, which is at `foot`.
pub data Label {
  key corner: CornerId,
  at: Vec2,
  foot: Vec2,
  is_on_card: Bool,
  is_moved: Bool = false,
}

// The corners that have a market or a flowering tree.
pub fn landmarks(world: World) -> List<CornerId> {
  var corners = copy world.town.markets
  for corner, stop in world.scene.stops() {
    if stop.is_flowering() { corners.push(corner) }
  }

  corners
}

// Labels those of these corners that are in the window. They take their places in the map's own
// order, so that a card that opens disturbs as few as it can.
pub fn lay_out(
  landmarks: [CornerId],
  on_cards: [CornerId],
  view: Camera2d,
  window: Vec2,
) -> List<Label> {
  var labels = List<Label>(), crowded_out = List<Label>()
  scale = window.y / view.size.y
  for corner in 0..city.corner_count {
    is_on_card = on_cards.has(corner)
    foot = (roads.place_of(corner) - view.top_left) * scale
    if not (is_on_card or landmarks.has(corner)) or not fits(foot, Vec2.zero(), window) { continue }
    label = Label { corner, at: foot + vec2(0, drop * scale + height / 2), foot, is_on_card }
    if has_room(corner, label.at, labels, window) {
      labels.push(label)
    } else {
      crowded_out.push(label)
    }
  }

  for label in crowded_out {
    nudge = nudges.first_where(nudge => has_room(label.corner, label.at + nudge, labels, window))
    labels.push(Label { ..label, at: label.at + (nudge else Vec2.zero()), is_moved: true })
  }

  labels
}

const half_sizes: List<Vec2> = city.corners.map(
  corner => vec2(F32(corner.name.char_count()) * letter_width + padding, height) / 2
)

fn fits(at: Vec2, half_size: Vec2, window: Vec2) -> Bool {
  half_size.x <= at.x <= window.x - half_size.x and half_size.y <= at.y <= window.y - half_size.y
}

// Labels in neighboring rows just touch, so rounding is given half a pixel.
fn has_room(corner: CornerId, at: Vec2, others: [Label], window: Vec2) -> Bool {
  fits(at, half_sizes[corner], window) and others.all(other => {
    gap = (other.at - at).abs() - half_sizes[corner] - half_sizes[other.corner]
    max(gap.x, gap.y) > -0.5
  })
}
