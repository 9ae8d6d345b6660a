// The marks that traffic leaves on the city: blossom at the corners where people are picked up, and
// each truck's paint on the streets that it drives. Both fade unless they're renewed.
import ./city { CornerId, StreetId }
import ./purses { DriverId, driver_count }

pub const full_paint = 10_000

// A corner is half in flower when it has had about seven recent pickups.
const sap_per_pickup = 1000
const sap_for_half_flower = 7 * sap_per_pickup

// `paint` has a row for each street, with a coat for each driver.
pub type Marks { sap: List<Int>, pub readonly paint: List<List<Int>> }

pub fn Marks.new() -> Marks {
  Marks {
    sap: List.filled(city.corner_count, 0),
    paint: List.filled(city.street_count, List.filled(driver_count, 0)),
  }
}

// How much each corner has flowered, from 0 to 100.
pub fn Marks.blossom(self) -> List<Int> { @sap.map(sap => 100 * sap / (sap + sap_for_half_flower)) }

pub fn Marks.water(edit self, corner: CornerId) { @sap[corner] += sap_per_pickup }

// The coat that a street will have once this truck has driven it. An empty truck leaves none.
pub fn Marks.next_coat(self, street: StreetId, driver: DriverId, riders: Int) -> Int {
  coat = @paint[street][driver]
  coat + (full_paint - coat) * riders / (riders + 8)
}

pub fn Marks.brush(edit self, street: StreetId, driver: DriverId, riders: Int) {
  @paint[street][driver] = @next_coat(street, driver, riders)
}

// A second's worth of weather, which halves either mark in about a minute and a half.
pub fn Marks.fade(edit self) {
  for edit sap in @sap { sap = sap * 129 / 130 }
  for edit coats in @paint {
    for edit coat in coats { coat = coat * 119 / 120 }
  }
}
