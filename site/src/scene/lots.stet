// The plots of ground between the streets, where houses and trees can stand.
import shading { Vec2, noise, random, vec2 }
import ../city
import ./land
import ./roads { Road }

// `base` is the middle of the lot's front edge, and `luck` is a random number from 0 to 1.
pub data Lot { base: Vec2, size: Vec2, luck: F32 }

// Lots that overlap like fish scales, from the top of the hill down, wherever there's room.
pub fn survey(seed: Int, spacing: Vec2, smallest: Vec2, largest: Vec2) -> List<Lot> {
  var lots = List<Lot>()
  (columns, rows) =
    ((2700 / spacing.x).to_int_clamped(0, 999), (800 / spacing.y).to_int_clamped(0, 999))
  for k in 0..rows * columns {
    dice = seed * 100_000 + k * 5
    cell = vec2(F32(k % columns) + random(dice), F32(k / columns) + random(dice + 1))
    size = smallest + (largest - smallest) * vec2(random(dice + 2), random(dice + 3))
    lot = Lot { base: vec2(-390, 130) + cell * spacing, size, luck: random(dice + 4) }
    if lot.is_on_dry_land() and not roads.all.any(road => lot.is_in_way_of(road)) { lots.push(lot) }
  }

  lots.sorted_by(lot => lot.base.y)
}

// How built up a place is, from 0 to 1. The city thins out away from its streets.
pub fn Lot.crowding(self) -> F32 {
  nearest =
    city.corners.map(corner => (vec2(F32(corner.x), F32(corner.y)) - @base).length()).min() else 0
  shading.smoothstep(170, 60, nearest) * (0.3 + noise(@base / 110) * 0.6)
}

fn Lot.is_on_dry_land(self) -> Bool {
  land.skyline(@base.x) + 14 < @base.y < land.shore_y - 24
    and (@base.x - land.river_x(@base.y)).abs() > 28 + @size.x / 2
}

// A lot's foot may be tucked behind a road, but its roof can't reach the wall of the road above.
fn Lot.is_in_way_of(self, road: Road) -> Bool {
  margin = @size.x / 2 + 8
  if @base.x + margin < min(road.from.x, road.to.x)
      or @base.x - margin > max(road.from.x, road.to.x) {
    return false
  }

  if road.surface == :stairs {
    return road.from.y < @base.y and @base.y - @size.y < road.to.y
  }

  level = road.point(road.share_at(@base)).y
  clearance: F32 = if road.surface == :bridge { 50 } else { 14 }
  level - 5 < @base.y and @base.y - @size.y < level + clearance
}
