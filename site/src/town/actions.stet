// What the viewer can do to the town, and ask of it.
part of town

// Why the town won't do what the viewer has asked.
pub type Refusal = too_many_markets | last_market | stairs | already_riding | already_there

// Opens a market, or closes the one that's there. Returns whether there's one there now.
pub fn Town.toggle_market(edit self, corner: CornerId) -> Bool {
  if @markets.has(corner) { @close_market(corner) } else { @open_market(corner) }
  @markets.has(corner)
}

// A new market is the talk of the town, and takes a little more than its share of the sellers.
fn Town.open_market(edit self, corner: CornerId) {
  proved require not @markets.has(corner)

  if @markets.size == most_markets { fail Refusal.too_many_markets }
  @markets.push(corner)
  for id in 1..purses.rider_count {
    if @rng.below(4 * @markets.size) < 5 { @people[id].change_market(corner) }
  }
}

fn Town.close_market(edit self, corner: CornerId) {
  if @markets.size == 1 { fail Refusal.last_market }
  @markets.retain(market => market != corner)
  for id in 1..purses.rider_count {
    if @people[id].market == corner {
      @people[id].change_market(@markets[@rng.below(@markets.size)])
    }
  }
}

// Closes a street to trucks, or opens it again. Returns whether it's closed now.
pub fn Town.toggle_street(edit self, street: StreetId) -> Bool {
  claim fails == (city.streets[street].surface == :stairs)
  claim if succeeds { result == @closed.has(street) }
  claim every id: StreetId {
    (@closed.has(id) != (old @closed).has(id)) == (succeeds and id == street)
  }

  if city.streets[street].surface == :stairs { fail Refusal.stairs }
  if @closed.has(street) { _ = @closed.swap_remove(street) } else { @closed.add(street) }
  @closed.has(street)
}

// Puts the viewer at a corner, waving. Drivers learn of it only by coming past.
pub fn Town.wave_down(edit self, corner: CornerId, destination: CornerId) {
  if @people[viewer].doing == :riding { fail Refusal.already_riding }
  if corner == destination { fail Refusal.already_there }
  @people[viewer] = Person.viewer_waving(corner, destination)
  if @is_selling(viewer) { @money.earn(viewer) }
}

// Where the viewer had best wait, as things stand.
pub fn Town.advice(self) -> Advice? {
  claim if result is some(given) {
    @asker() is some(asker)
      and given.fare <= @money.riders[viewer]
      and any departure in @departures.recall() {
        departure.corner == given.corner
          and advice.would_help(departure, given.stop, asker, @closed)
      }
  }

  advise(try @asker(), @departures.recall(), @closed)
}

// The viewer can ask while they're on foot, unless they're following advice already.
pub fn Town.asker(self) -> Asker? {
  you = @people[viewer]
  if you.errand is not :trip(_) or you.is_advised() { return none }
  Asker {
    here: try you.here(),
    destination: you.destination(),
    coins: @money.riders[viewer],
    set_down_at: you.set_down_at(),
  }
}

// Does nothing if there's no advice to take.
pub fn Town.take_advice(edit self) {
  spec before = old self
  claim identical(self, Town { ..before, people: @people })
  claim every id: RiderId { id == viewer or identical(@people[id], before.people[id]) }

  // It never sends the viewer farther from their destination than where they were set down.
  spec was = before.people[viewer]
  claim identical(self, before)
    or (@people[viewer].advised_corner() is some(corner)
      and if was.set_down_at() is some(last) {
        walking_distance(corner, was.destination()) <= walking_distance(last, was.destination())
      })

  if @advice() is some(given) { @people[viewer].take_advice(given.corner) }
}

// Ends the viewer's trip. If they're aboard, they keep the seat that they've paid for.
pub fn Town.call_off(edit self) {
  spec before = old self
  claim @people[viewer].has_called_off()
  claim (@people[viewer].doing == :away) == (before.people[viewer].doing != :riding)

  // It moves no coin, and changes nothing in the town but the viewer.
  claim identical(self, Town { ..before, people: @people })
  claim every id: RiderId { id == viewer or identical(@people[id], before.people[id]) }

  @people[viewer].call_off()
}
