import ./by_hand
import ./samples { sample_plan }

fn first_grounding(plan: Plan, trip: Int) -> Place? {
  needed = by_hand.water_needed(plan, trip)
  calls = voyages(plan)[trip].calls
  calls.first_where(
    call => by_hand.water_found(plan, call) is some(water) and water < needed
  )?.place
}

test "there's an offer for the present departure and every six hours, each with a true reason" (
  seed: Int,
  choice: Size,
) {
  plan = sample_plan(seed)
  trip = choice % plan.tows.size
  offers = offers_for(plan, trip)
  half_hours = List.filled_by(7 * 48, i => i * 30)
  expect offers.map(offer => offer.departure) == half_hours.filter(
    time => time == plan.tow(trip).departure
      or (time >= plan.tow(trip).boat.ready and time % 360 == 0)
  )

  for offer in offers {
    expect first_grounding(offer.taken, trip) is none
    match offer.limit {
      :cargo => expect offer.taken.ashore(plan.tow(trip).booking) == 0
      :hulls =>
        expect offer.taken.tow(trip).barges.all(barge => barge.tons == barge.hull.capacity())
      :shoal(place) => {
        var heavier = copy offer.taken
        heavier.stow(trip, offer.tons + 1)
        expect first_grounding(heavier, trip) == place
      }
    }
  }
}

fn aground_at(plan: Plan) -> List<(Int, Place)> {
  by_hand.groundings(plan, voyages(plan)).map(((trip, call)) => (trip, call.place))
}

test "an offer warns of just the groundings that it would add, as they're worked out by hand" {
  set_time_limit(120s)
  var warned = 0
  for seed in 0..60 {
    // Tows with nothing to spare are the ones that a delay puts aground.
    var plan = sample_plan(seed)
    for trip in seed % 5..plan.tows.size {
      plan.stow(trip, heaviest_load(plan, trip) else panic("there's always an answer"))
    }

    already = aground_at(plan)
    for offer in offers_for(plan, seed % 6) {
      named = offer.new_groundings.sorted_by(it => it.trip).map(it => (it.trip, it.place))
      expect named == aground_at(offer.taken).filter(it => not already.has(it))
      warned += named.size
    }
  }

  expect warned >= 20
}
