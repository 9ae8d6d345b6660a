// One tick of the town.
part of town

// People move first, and then each truck has a turn.
pub fn Town.step(edit self) {
  spec before = old self
  claim terms.are_rides_paid_for(before.drivers, self)
  claim every id: RiderId {
    @money.riders[id]
      >= before.money.riders[id] - terms.paid_by(@payments, id) + terms.paid_by(@refunds, id)
  }

  // Whoever a barrier puts off gets back just what they paid, once, from the driver that they paid.
  claim terms.has_no_repeats(@refunds)
  claim every id: DriverId {
    terms.has_refunded(before.drivers[id].truck, @drivers[id].truck, @people, @payments, @refunds)
  }

  // A viewer who has called off their trip pays no fare, and gets no coin but a barrier's refund.
  claim if before.people[viewer].has_called_off() {
    (every paid in @payments { paid.rider != viewer })
      and @money.riders[viewer] == before.money.riders[viewer] + terms.paid_by(@refunds, viewer)
  }

  // No truck leaves a corner with someone aboard whose destination it is.
  claim every id: DriverId {
    terms.has_let_off_arrivals(before.drivers[id].truck, @drivers[id].truck, @people)
  }

  // Trucks go by the town's own barriers, and hear just those who are waving once people have
  // moved.
  claim any Town.move_people(moved, _) returned _ {
    every id: DriverId {
      truck.has_only_driven(
        before.drivers[id].truck,
        @drivers[id].truck,
        before.closed,
        moved.calls(),
      )
    }
  }

  // Corners remember just the last 120 seconds, and gain only the departures of this tick.
  claim every departure in @departures.recall() {
    @tick - departure.tick < 120 * ticks_per_second
      and (before.departures.recall().has(departure) or any id: DriverId {
        departures.is_made_by(departure, before.drivers[id].truck, @drivers[id].truck, @tick)
      })
  }

  @tick += 1
  if @tick % ticks_per_second == 0 { @marks.fade() }

  blossom = @marks.blossom()
  around = Surroundings { blossom, is_night: clock.is_night(@tick) }
  were_standing = @drivers.map(driver => driver.truck.progress == 0)
  @move_people(around)
  @move_trucks(around)
  @remember_departures(were_standing)
}

fn Town.move_people(edit self, around: Surroundings) {
  claim identical(@drivers, old @drivers) and terms.is_nobody_poorer(old @money, @money)
  claim terms.is_viewer_paid(self)
  claim if @people[viewer].has_called_off() { @money.riders[viewer] == old @money.riders[viewer] }

  for id in 0..purses.rider_count {
    invariant id == viewer or terms.is_viewer_paid(self)

    @people[id].step(around, edit @rng)
    if @is_selling(id) { @money.earn(id) }
  }
}

// The viewer has no market of their own, and sells at any where they stop.
fn Town.is_selling(self, id: RiderId) -> Bool {
  person = @people[id]
  has_stall = if id == viewer {
    person.doing is :waving(_) | :arrived
  } else {
    person.is_at_market()
  }

  has_stall and @markets.has(person.corner)
}

fn Town.move_trucks(edit self, around: Surroundings) {
  spec before = old self
  claim terms.are_rides_paid_for(before.drivers, self)
  claim terms.have_riders_paid(before.money, @money, @payments, @refunds)
  claim if @people[viewer].has_called_off() {
    every paid in @payments { paid.rider != viewer }
  }

  claim terms.has_no_repeats(@refunds)
  claim every id: DriverId {
    (was, now) = (before.drivers[id].truck, @drivers[id].truck)
    truck.has_only_driven(was, now, before.closed, before.calls())
      and terms.has_let_off_arrivals(was, now, @people)
      and terms.has_refunded(was, now, @people, @payments, @refunds)
  }

  @payments.clear()
  @refunds.clear()
  calls = @calls()
  for id in 0..purses.driver_count {
    invariant every paid in @payments { paid.driver < id and terms.has_bought_a_ride(self, paid) }
    invariant every refund in @refunds { refund.driver < id }
    invariant terms.has_no_repeats(@refunds)
    invariant every other: DriverId {
      terms.has_taken(before.drivers[other], @drivers[other], @payments, @refunds)
    }

    invariant terms.have_riders_paid(before.money, @money, @payments, @refunds)
    invariant every other: DriverId {
      (was, now) = (before.drivers[other].truck, @drivers[other].truck)
      if other < id {
        truck.has_only_driven(was, now, before.closed, calls)
          and terms.has_let_off_arrivals(was, now, @people)
          and terms.has_refunded(was, now, @people, @payments, @refunds)
      } else {
        identical(@drivers[other], before.drivers[other])
      }
    }

    // Those who have boarded other trucks aren't in this one, so its turn leaves them alone.
    prove every earlier in @payments {
      truck.seats_held(@drivers[id].truck.riders, earlier.rider) == 0
    } by {
      terms.no_second_truck(self, earlier.rider, earlier.driver, id)
    }

    turn = @take_turn(id, calls, around)
    prove every earlier in @payments { terms.has_bought_a_ride(self, earlier) }
    @refunds.extend(turn.refunds)
    paid = turn.payment else continue
    @payments.push(paid)
    @rides += 1
  }
}

fn Town.calls(self) -> List<Call> {
  claim every call: Call {
    result.count(heard => heard == call)
      == @people.count(person => person.call() == call)
        + (if @people[viewer].call() == call { viewer_voices - 1 } else { 0 })
  }

  var calls = @people.filter_map(person => person.call())
  if @people[viewer].call() is some(call) { calls.grow_by(viewer_voices - 1, call) }
  calls
}

// It takes more than deciding to pull out, since a truck may then find a barrier in its way.
fn Town.remember_departures(edit self, were_standing: [Bool]) {
  claim identical(self, Town { ..old self, departures: @departures })

  @departures.forget(@tick)
  for id, driver in @drivers {
    if were_standing[id] and driver.truck.progress > 0 { @departures.note(driver.truck, @tick) }
  }
}
