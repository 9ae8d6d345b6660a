// What it means for the town's fares to match its rides. Only the town's claims use this.
import ./driver { Driver }
import ./person { Person }
import ./purses { DriverId, Fare, RiderId }
import ./town { Payment, Town }
import ./truck { Rider, Truck, heads_toward, is_worth_riding }

pub spec fn paid_by(payments: [Payment], id: RiderId) -> Int {
  payments.sum(paid => if paid.rider == id { paid.fare } else { 0 })
}

spec fn paid_to(payments: [Payment], id: DriverId) -> Int {
  payments.sum(paid => if paid.driver == id { paid.fare } else { 0 })
}

// Whether whoever paid has the newest seat in that driver's truck, which is at their corner, for a
// stop that's toward their own destination, and not too long a way round.
pub spec fn has_bought_a_ride(town: Town, paid: Payment) -> Bool {
  (person, truck) = (town.people[paid.rider], town.drivers[paid.driver].truck)
  person.doing == :riding
    and truck.corner == person.corner
    and truck.riders.last() is some(rider)
    and (rider.id, rider.fare) == (paid.rider, paid.fare)
    and heads_toward(person.corner, rider.stop, person.destination())
    and is_worth_riding(person.corner, truck.route, rider.stop, person.destination())
}

// Whether a driver has taken just these payments, and has seated nobody who isn't among them.
pub spec fn has_taken(before: Driver, after: Driver, payments: [Payment]) -> Bool {
  id = after.truck.driver
  after.takings == before.takings + paid_to(payments, id) and every rider in after.truck.riders {
    before.truck.riders.has(rider)
      or any paid in payments { paid.rider == rider.id and paid.driver == id }
  }
}

// Whether each of the last tick's payments bought a ride, and each new ride has a payment.
pub spec fn are_rides_paid_for(before: [Driver], town: Town) -> Bool {
  require before.size == purses.driver_count

  (every paid in town.payments { has_bought_a_ride(town, paid) })
    and every id: DriverId { has_taken(before[id], town.drivers[id], town.payments) }
}

// The same for one driver's turn, in which at most one person boards.
pub spec fn is_turn_paid_for(before: Town, after: Town, id: DriverId, payment: Payment?) -> Bool {
  (was, now) = (before.drivers[id], after.drivers[id])
  paid = payment else return after.money.riders == before.money.riders and has_taken(was, now, [])

  paid.driver == id
    and has_bought_a_ride(after, paid)
    and has_taken(was, now, [paid])
    and purses.is_fare_paid(before.money, after.money, paid.rider, id, paid.fare)
}

// Whether a truck has nobody aboard whose destination is a corner where it began or ended its turn.
pub spec fn has_let_off_arrivals(before: Truck, after: Truck, people: [Person]) -> Bool {
  require people.size == purses.rider_count

  every rider in after.riders {
    destination = people[rider.id].destination()
    (before.progress > 0 or destination != before.corner)
      and (after.progress > 0 or destination != after.corner)
  }
}

// Whether someone has left `truck` at a corner that's neither their stop nor their destination.
// They may have paid for a new seat in it since.
spec fn is_put_off(rider: Rider, truck: Truck, people: [Person], payments: [Payment]) -> Bool {
  require people.size == purses.rider_count

  new_fare = Payment { rider: rider.id, driver: truck.driver, fare: rider.fare }
  (not truck.riders.has(rider) or payments.has(new_fare))
    and truck.corner != rider.stop
    and truck.corner != people[rider.id].destination()
}

// Whether a driver has given one refund to each rider who was put off, of what they paid, and no
// other.
pub spec fn has_refunded(
  before: Truck,
  after: Truck,
  people: [Person],
  payments: [Payment],
  refunds: [Payment],
) -> Bool {
  require people.size == purses.rider_count

  every id: RiderId {
    every fare: Fare {
      refunds.count(refund => refund == Payment { rider: id, driver: after.driver, fare })
        == before.riders.count(rider => {
          rider.id == id and rider.fare == fare and is_put_off(rider, after, people, payments)
        })
    }
  }
}
