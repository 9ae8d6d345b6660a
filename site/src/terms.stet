// The terms that the town's claims are written in. None of this ever runs, and it's kept apart from
// the code that it judges, so that one slip can't change both.
import ./driver { Driver }
import ./person { Person }
import ./purses { DriverId, Fare, Purses, RiderId }
import ./town { Payment, Town, viewer }
import ./truck { Rider, Truck, heads_toward, is_worth_riding }

// ## Seats

pub spec fn seats_held(drivers: [Driver], id: RiderId) -> Int {
  drivers.sum(driver => truck.seats_held(driver.truck.riders, id))
}

// Someone who has a seat in one truck has none in any other.
pub proof fn no_second_truck(town: Town, id: RiderId, own: DriverId, other: DriverId) {
  require own != other and truck.seats_held(town.drivers[own].truck.riders, id) > 0
  claim truck.seats_held(town.drivers[other].truck.riders, id) == 0
}

// Whether a driver has touched no other truck, nobody in one, and nobody's destination.
pub spec fn has_kept_to_own_truck(before: Town, after: Town, id: DriverId) -> Bool {
  (every other: DriverId {
    other == id or identical(after.drivers[other], before.drivers[other])
  })
    and every rider: RiderId {
      (was, now) = (before.people[rider], after.people[rider])
      is_in_another =
        was.doing == :riding and truck.seats_held(before.drivers[id].truck.riders, rider) == 0
      now.destination() == was.destination() and if is_in_another { identical(now, was) }
    }
}

// ## Paying

pub spec fn is_nobody_poorer(before: Purses, after: Purses) -> Bool {
  every id: RiderId { after.riders[id] >= before.riders[id] }
}

pub spec fn paid_by(payments: [Payment], id: RiderId) -> Int {
  payments.sum(paid => if paid.rider == id { paid.fare } else { 0 })
}

spec fn paid_to(payments: [Payment], id: DriverId) -> Int {
  payments.sum(paid => if paid.driver == id { paid.fare } else { 0 })
}

// Whether whoever paid has the newest seat in that driver's truck, which is at their corner, for a
// stop that's toward their own destination, and not too long a way round.
pub spec fn has_bought_a_ride(town: Town, paid: Payment) -> Bool {
  (person, truck) = (town.people[paid.rider], town.drivers[paid.driver].truck)
  person.doing == :riding
    and truck.corner == person.corner
    and truck.riders.last() is some(rider)
    and (rider.id, rider.fare) == (paid.rider, paid.fare)
    and heads_toward(person.corner, rider.stop, person.destination())
    and is_worth_riding(person.corner, truck.route, rider.stop, person.destination())
}

// Whether a driver has taken just these payments, less these refunds, and has seated nobody who
// hasn't paid.
pub spec fn has_taken(
  before: Driver,
  after: Driver,
  payments: [Payment],
  refunds: [Payment],
) -> Bool {
  id = after.truck.driver
  after.takings == before.takings + paid_to(payments, id) - paid_to(refunds, id)
    and every rider in after.truck.riders {
      before.truck.riders.has(rider)
        or any paid in payments { paid.rider == rider.id and paid.driver == id }
    }
}

// Whether the riders' purses have changed by just these payments and refunds.
pub spec fn have_riders_paid(
  before: Purses,
  after: Purses,
  payments: [Payment],
  refunds: [Payment],
) -> Bool {
  every id: RiderId {
    after.riders[id] == before.riders[id] - paid_by(payments, id) + paid_by(refunds, id)
  }
}

// Whether each of the last tick's payments bought a ride, and each new ride has a payment.
pub spec fn are_rides_paid_for(before: [Driver], town: Town) -> Bool {
  require before.size == purses.driver_count

  (every paid in town.payments { has_bought_a_ride(town, paid) }) and every id: DriverId {
    has_taken(before[id], town.drivers[id], town.payments, town.refunds)
  }
}

// The same for one driver's turn, in which at most one person boards.
pub spec fn is_turn_paid_for(
  before: Town,
  after: Town,
  id: DriverId,
  payment: Payment?,
  refunds: [Payment],
) -> Bool {
  (was, now) = (before.drivers[id], after.drivers[id])
  payments = listed(payment)
  (if payment is some(paid) {
    paid.driver == id and has_bought_a_ride(after, paid) and after.money.till == before.money.till
  })
    and (every refund in refunds { refund.driver == id })
    and has_no_repeats(refunds)
    and has_taken(was, now, payments, refunds)
    and have_riders_paid(before.money, after.money, payments, refunds)
}

pub spec fn listed(payment: Payment?) -> [Payment] {
  if payment is some(paid) { [paid] } else { [] }
}

// ## Getting off

// Whether a truck has nobody aboard whose destination is a corner where it began or ended its turn.
pub spec fn has_let_off_arrivals(before: Truck, after: Truck, people: [Person]) -> Bool {
  require people.size == purses.rider_count

  every rider in after.riders {
    destination = people[rider.id].destination()
    (before.progress > 0 or destination != before.corner)
      and (after.progress > 0 or destination != after.corner)
  }
}

// What a rider paid for their seat in a truck, and to whom.
spec fn receipt(rider: Rider, truck: Truck) -> Payment {
  Payment { rider: rider.id, driver: truck.driver, fare: rider.fare }
}

// Whether someone has left `truck` at a corner that's neither their stop nor their destination.
// They may have paid for a new seat in it since.
pub spec fn is_put_off(rider: Rider, truck: Truck, people: [Person], payments: [Payment]) -> Bool {
  require people.size == purses.rider_count

  (not truck.riders.has(rider) or payments.has(receipt(rider, truck)))
    and truck.corner != rider.stop
    and truck.corner != people[rider.id].destination()
}

// Whether a driver has given each rider who was put off what they paid, and no other refund.
pub spec fn has_refunded(
  before: Truck,
  after: Truck,
  people: [Person],
  payments: [Payment],
  refunds: [Payment],
) -> Bool {
  require people.size == purses.rider_count

  (every rider in before.riders {
    if is_put_off(rider, after, people, payments) { refunds.has(receipt(rider, after)) }
  })
    and (every refund in refunds {
      refund.driver != after.driver or any rider in before.riders {
        refund == receipt(rider, after) and is_put_off(rider, after, people, payments)
      }
    })
}

// Nobody has two seats, so with `has_refunded` this means that nobody gets two refunds.
pub spec fn has_no_repeats(refunds: [Payment]) -> Bool {
  every refund: Payment { refunds.count(other => other == refund) <= 1 }
}

// ## The viewer

// Whether a viewer who has called off isn't waving and has paid nothing, and if they were away, has
// stayed away and earned nothing.
pub spec fn has_kept_out(before: Town, after: Town) -> Bool {
  (had, has) = (before.money.riders[viewer], after.money.riders[viewer])
  after.people[viewer].call() is none
    and has >= had
    and if before.people[viewer].doing == :away {
      after.people[viewer].doing == :away and has == had
    }
}

// The viewer is told that any market will pay them. So if they're standing at one, they have enough
// for any ride, unless the till is empty.
pub spec fn is_viewer_paid(town: Town) -> Bool {
  you = town.people[viewer]
  if you.doing is :waving(_) | :arrived and town.markets.has(you.corner) and town.money.till > 0 {
    every fare: Fare { town.money.riders[viewer] >= fare }
  }
}
