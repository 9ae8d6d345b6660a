// One truck's turn in a tick. It drives on, or else stands at its corner and takes a rider.
part of town

// The fares that a driver has given back in one turn, and the one that they've then taken.
data Turn { refunds: List<Payment>, payment: Payment? = none }

fn Town.take_turn(edit self, id: DriverId, calls: [Call], around: Surroundings) -> Turn {
  spec before = old self
  claim terms.has_kept_to_own_truck(before, self, id)
  claim truck.has_only_driven(before.drivers[id].truck, @drivers[id].truck, before.closed, calls)
  claim terms.has_let_off_arrivals(before.drivers[id].truck, @drivers[id].truck, @people)
  claim terms.is_turn_paid_for(before, self, id, result.payment, result.refunds)
  claim if @people[viewer].has_called_off() { result.payment?.rider != viewer }
  claim terms.has_refunded(
    before.drivers[id].truck,
    @drivers[id].truck,
    @people,
    terms.listed(result.payment),
    result.refunds,
  )

  // Someone's market may have moved to this corner since the last turn.
  if @drivers[id].truck.progress == 0 { @let_off(id, around) }
  prove if @drivers[id].is_moving() { identical(@drivers[id].truck, before.drivers[id].truck) }
  if @drivers[id].is_moving() { return Turn { refunds: @drive(id, calls, around) } }
  refunds = @plan(id, :still_standing, around)
  prove terms.has_kept_to_own_truck(before, self, id)
  prove terms.has_refunded(before.drivers[id].truck, @drivers[id].truck, @people, [], refunds)
  Turn { refunds, payment: @stand(id) }
}

// Returns the refunds of anyone who's put off at the end of the street.
fn Town.drive(edit self, id: DriverId, calls: [Call], around: Surroundings) -> List<Payment> {
  spec before = old self
  proved require @drivers[id].is_moving()
  proved require terms.has_let_off_arrivals(@drivers[id].truck, @drivers[id].truck, @people)
  claim terms.has_kept_to_own_truck(before, self, id)
  claim truck.has_only_driven(before.drivers[id].truck, @drivers[id].truck, before.closed, calls)
  claim terms.is_turn_paid_for(before, self, id, none, result)
  claim terms.has_refunded(before.drivers[id].truck, @drivers[id].truck, @people, [], result)
  claim terms.has_let_off_arrivals(before.drivers[id].truck, @drivers[id].truck, @people)

  arrival = @drivers[id].drive(@closed, calls) else return []
  @marks.brush(arrival.street, id, @drivers[id].truck.riders.size + arrival.set_down.size)
  set_down(edit @people, arrival.set_down, @drivers[id].truck.corner, around, edit @rng)
  @let_off(id, around)
  if @drivers[id].truck.route.is_empty() { @drivers[id].shop(edit @money) }
  prove terms.has_refunded(before.drivers[id].truck, @drivers[id].truck, @people, [], [])
  @plan(id, :just_arrived, around)
}

// Lets off whoever is bound for the truck's corner.
fn Town.let_off(edit self, id: DriverId, around: Surroundings) {
  spec before = old self
  spec was = before.drivers[id].truck
  proved require @drivers[id].truck.progress == 0
  claim terms.has_kept_to_own_truck(before, self, id)
  claim if @drivers[id].is_moving() { identical(@drivers[id].truck, was) }
  claim @drivers[id].truck.riders
    == was.riders.filter(rider => before.people[rider.id].destination() != was.corner)

  corner = @drivers[id].truck.corner
  aboard = @drivers[id].truck.riders.map(rider => rider.id)
  leaving = @drivers[id].let_off(aboard.filter(rider => @people[rider].destination() == corner))
  set_down(edit @people, leaving, corner, around, edit @rng)
}

// Returns the refunds of anyone who's put off. Those who have arrived must be off already, since
// they get none.
fn Town.plan(edit self, id: DriverId, occasion: Occasion, around: Surroundings) -> List<Payment> {
  spec before = old self
  proved require @drivers[id].truck.progress == 0
  proved require terms.has_let_off_arrivals(@drivers[id].truck, @drivers[id].truck, @people)
  claim terms.has_kept_to_own_truck(before, self, id)
  claim terms.is_turn_paid_for(before, self, id, none, result)
  claim terms.has_refunded(before.drivers[id].truck, @drivers[id].truck, @people, [], result)
  claim if not before.drivers[id].is_moving() { not @drivers[id].is_moving() }

  stranded = @drivers[id].plan(edit @money, @closed, occasion, edit @rng)
  set_down(edit @people, stranded, @drivers[id].truck.corner, around, edit @rng)
  prove every rider: RiderId { truck.seats_held(stranded, rider) <= 1 }
  refunds_for(stranded, id)
}

fn refunds_for(riders: [Rider], driver: DriverId) -> List<Payment> {
  claim every rider in riders {
    result.has(Payment { rider: rider.id, driver, fare: rider.fare })
  }

  claim every refund in result {
    any rider in riders {
      refund == Payment { rider: rider.id, driver, fare: rider.fare }
    }
  }

  claim every refund: Payment {
    result.count(other => other == refund) <= truck.seats_held(riders, refund.rider)
  }

  riders.map(rider => Payment { rider: rider.id, driver, fare: rider.fare })
}

// Returns the fare of anyone who boards.
fn Town.stand(edit self, id: DriverId) -> Payment? {
  spec before = old self
  proved require not @drivers[id].is_moving()
  claim terms.has_kept_to_own_truck(before, self, id)
  claim terms.is_turn_paid_for(before, self, id, result, [])
  spec was = before.drivers[id].truck
  claim truck.is_unmoved(was, @drivers[id].truck)
  claim if result is some(paid) {
    truck.seats_held(was.riders, paid.rider) == 0
      and @drivers[id].truck.riders.last() is some(rider)
      and @drivers[id].truck.riders == was.riders + [rider]
      and @people[rider.id].destination() != was.corner
  } else {
    @drivers[id].truck.riders == was.riders
  }

  // Boarding makes no difference to who has been put off.
  claim every rider: Rider {
    terms.is_put_off(rider, @drivers[id].truck, @people, terms.listed(result))
      == terms.is_put_off(rider, was, before.people, [])
  }

  if @drivers[id].can_pick_up() and @pick_up(id) is some(paid) { return paid }
  is_rival_near = @drivers.any(rival => @drivers[id].is_chased_by(rival.truck))
  @drivers[id].linger(is_rival_near)
  none
}

// Takes aboard one of the people who are waving at this truck's corner, if any of them can ride.
fn Town.pick_up(edit self, id: DriverId) -> Payment? {
  corner = @drivers[id].truck.corner
  for rider in 0..purses.rider_count {
    invariant identical(self, old self)

    if @people[rider].corner != corner { continue }
    call = @people[rider].call() else continue
    fare = @drivers[id].pick_up(edit @money, rider, call) else continue
    riders = @drivers[id].truck.riders
    @people[rider].get_on(riders[riders.size - 1].stop)
    @marks.water(corner)
    return Payment { rider, driver: id, fare }
  }

  none
}

// The town as a whole is out of step until this is done, so it takes just the parts that it needs.
fn set_down(
  edit people: [Person],
  riders: [Rider],
  corner: CornerId,
  around: Surroundings,
  edit rng: Rng,
) {
  proved require people.size == purses.rider_count
  claim every id: RiderId { people[id].destination() == (old people)[id].destination() }
  claim every id: RiderId {
    if truck.seats_held(riders, id) == 0 {
      identical(people[id], (old people)[id])
    } else {
      people[id].doing != :riding
    }
  }

  for rider in riders { people[rider.id].get_off(corner, around, edit rng) }
}
