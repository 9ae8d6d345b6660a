// All of the city's money. Riders pay drivers, drivers spend at the markets, and the markets' till
// pays the riders who come to sell there. A driver gives a fare back if a barrier ends the ride.
// Other modules can only move coins by these methods.

pub const rider_count = 360
pub const driver_count = 12

const rider_savings = 8
const till_float = 400
pub const supply = rider_count * rider_savings + till_float

pub type RiderId = Int where 0 <= it < rider_count
pub type DriverId = Int where 0 <= it < driver_count

// Coins are whole, and nobody can be in debt.
pub type Coins = Int where it >= 0

// No ride is free.
pub type Fare = Int where 1 <= it <= 3

// No coin is ever made or lost.
pub type Purses {
  pub readonly riders: List<Coins>,
  pub readonly drivers: List<Coins>,
  pub readonly till: Coins,
} where riders.size == rider_count and drivers.size == driver_count
  claim @riders.sum() + @drivers.sum() + @till == supply
  // A fare is the only way for a rider to lose a coin, or for a driver to gain one.
  claim every method except [pay_fare] {
    (every id: RiderId { @riders[id] >= (old @riders)[id] })
      and every id: DriverId { @drivers[id] <= (old @drivers)[id] }
  }

pub fn Purses.new() -> Purses {
  Purses {
    riders: List.filled(rider_count, rider_savings),
    drivers: List.filled(driver_count, 0),
    till: till_float,
  }
}

// Whether the only difference is that this fare has gone from this rider to this driver.
pub spec fn is_fare_paid(
  before: Purses,
  after: Purses,
  rider: RiderId,
  driver: DriverId,
  fare: Fare,
) -> Bool {
  after.till == before.till
    and every id in 0..rider_count {
      after.riders[id] == before.riders[id] - (if id == rider { fare } else { 0 })
    }
    and every id in 0..driver_count {
      after.drivers[id] == before.drivers[id] + (if id == driver { fare } else { 0 })
    }
}

pub fn Purses.pay_fare(edit self, rider: RiderId, driver: DriverId, fare: Fare) {
  proved require @riders[rider] >= fare
  claim is_fare_paid(old self, self, rider, driver, fare)

  @riders[rider] -= fare
  @drivers[driver] += fare
}

// A refund is a fare in reverse.
pub fn Purses.refund(edit self, rider: RiderId, driver: DriverId, fare: Fare) {
  proved require @drivers[driver] >= fare
  claim is_fare_paid(self, old self, rider, driver, fare)

  @drivers[driver] -= fare
  @riders[rider] += fare
}

// A driver buys something at a market. Returns false if it costs too much.
pub fn Purses.spend(edit self, driver: DriverId, price: Coins) -> Bool {
  claim result == (old @drivers[driver] >= price)
  claim @drivers[driver] == old @drivers[driver] - (if result { price } else { 0 })
  claim every id in 0..driver_count { id == driver or @drivers[id] == (old @drivers)[id] }
  claim @riders == old @riders

  if @drivers[driver] < price { return false }
  @drivers[driver] -= price
  @till += price
  true
}

// A rider sells at a market until their savings are back, or the till is empty.
pub fn Purses.earn(edit self, rider: RiderId) {
  claim @riders[rider] >= old @riders[rider]
  claim @riders[rider] >= rider_savings or @till == 0
  claim every id in 0..rider_count { id == rider or @riders[id] == (old @riders)[id] }
  claim @drivers == old @drivers

  takings = min(rider_savings - @riders[rider], @till)
  if takings <= 0 { return }
  @till -= takings
  @riders[rider] += takings
}
