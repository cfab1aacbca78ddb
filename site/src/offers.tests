import ./by_hand
import ./samples { sample_plan }

fn first_grounding(plan: Plan, boat: Boat) -> Place? {
  needed = by_hand.water_needed(plan, boat)
  calls = voyages(plan)[Int(boat)].calls
  calls.first_where(
    call => by_hand.water_found(plan, call) is some(water) and water < needed
  )?.place
}

test "there's an offer for the present departure and every six hours, each with a true reason" (
  seed: Int,
  boat: Boat,
) {
  plan = sample_plan(seed)
  offers = offers_for(plan, boat)
  half_hours = List.filled_by(7 * 48, i => i * 30)
  expect offers.map(offer => offer.departure) == half_hours.filter(
    time => time == plan.tow(boat).departure or (time >= boat.ready and time % 360 == 0)
  )

  for offer in offers {
    expect first_grounding(offer.taken, boat) is none
    match offer.limit {
      :cargo => expect offer.taken.ashore(boat.booking) == 0
      :hulls =>
        expect offer.taken.tow(boat).barges.all(barge => barge.tons == barge.hull.capacity())
      :shoal(place) => {
        var heavier = copy offer.taken
        heavier.stow(boat, offer.tons + 1)
        expect first_grounding(heavier, boat) == place
      }
    }
  }
}

fn aground_at(plan: Plan) -> List<(Boat, Place)> {
  by_hand.groundings(plan, voyages(plan)).map(((boat, call)) => (boat, call.place))
}

test "an offer warns of just the groundings that it would add, as they're worked out by hand" {
  set_time_limit(120s)
  var warned = 0
  for seed in 0..60 {
    // Tows with nothing to spare are the ones that a delay puts aground.
    var plan = sample_plan(seed)
    for boat in Boat.all[seed % 5..] {
      plan.stow(boat, heaviest_load(plan, boat) else panic("there's always an answer"))
    }

    already = aground_at(plan)
    for offer in offers_for(plan, Boat.all[seed % 6]) {
      named = offer.new_groundings.sorted_by(it => Int(it.boat)).map(it => (it.boat, it.place))
      expect named == aground_at(offer.taken).filter(it => not already.has(it))
      warned += named.size
    }
  }

  expect warned >= 20
}
