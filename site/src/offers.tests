import ./by_hand
import ./samples { sample_plan, varied_plan }

fn first_grounding(plan: Plan, trip: Int) -> Place? {
  calls = voyages(plan)[trip].calls
  calls.first_where(
    call => by_hand.water_found(plan, call) is some(water)
      and water < by_hand.water_needed_at(plan, trip, call)
  )?.place
}

// Really orders the departure, and sees whether she joins the queue when loading should start.
fn can_make(take plan: Plan, trip: Int, time: Int) -> Bool {
  plan.depart(trip, time)
  voyages(plan)[trip].loading().arrives == time - 40 * plan.tow(trip).barges.size
}

test "there's an offer for the present departure and every six hours, each with a true reason" (
  seed: Int,
  choice: Size,
) {
  set_time_limit(120s)
  plan = varied_plan(seed)
  if plan.tows.is_empty() { return }
  trip = choice % plan.tows.size
  offers = offers_for(plan, trip)
  half_hours = List.filled_by(7 * 48, i => i * 30)
  expect offers.map(offer => offer.departure) == half_hours.filter(
    time => time == plan.tow(trip).departure or (time % 360 == 0 and can_make(plan, trip, time))
  )

  for offer in offers {
    expect first_grounding(offer.taken, trip) is none
    match offer.limit {
      :cargo => expect offer.taken.ashore(plan.tow(trip).booking) == 0
      :hulls =>
        expect offer.taken.tow(trip).barges.all(barge => barge.tons == barge.hull.capacity())
      :shoal(place) => {
        var heavier = copy offer.taken
        heavier.stow(trip, offer.tons + 1)
        expect first_grounding(heavier, trip) == place
      }
    }
  }
}

fn aground_at(plan: Plan) -> List<(Int, Place)> {
  by_hand.groundings(plan, voyages(plan)).map(((trip, call)) => (trip, call.place))
}

test "an offer warns of just the groundings that it would add, as they're worked out by hand" {
  set_time_limit(120s)
  var warned = 0
  for seed, sample in List.filled_by(60, sample_plan) + List.filled_by(40, varied_plan) {
    // Tows with nothing to spare are the ones that a delay puts aground.
    var plan = copy sample
    for trip in seed % 5..plan.tows.size { plan.stow(trip, heaviest_load(plan, trip)) }

    already = aground_at(plan)
    for offer in offers_for(plan, seed % plan.tows.size) {
      named = offer.new_groundings.sorted_by(it => it.trip).map(it => (it.trip, it.place))
      expect named == aground_at(offer.taken).filter(it => not already.has(it))
      warned += named.size
    }
  }

  expect warned >= 20
}
