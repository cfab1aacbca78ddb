// The heaviest load for a departure, with what limits it and the plan that taking it would make.
import ./barges { greatest_draft, room_at }
import ./fleet { Boat }
import ./heaviest { heaviest_load }
import ./passage {
  Grounding, groundings, groundings_in, is_aground, mention, stays_afloat, touches_bottom, voyages,
}
import ./plan { Plan, is_restowed, same_apart_from }
import ./river { Place }
import ./tow { departure_step, last_departure }
import ./trips { earliest_departure }
import ./units { hour }
import ./voyage { Voyage }

pub type Limit = cargo | hulls | shoal(Place)

// She's ordered for `departure`, and a late boat or a busy berth makes `casts_off` later.
pub data Offer {
  key departure: Int,
  casts_off: Int,
  tons: Int,
  limit: Limit,
  unloaded: Int,
  taken: Plan,
  new_groundings: List<Grounding>,
}

pub const spacing = 6 * hour

// An offer for the tow's present departure, and one for every six hours that she could make.
pub fn offers_for(plan: Plan, trip: Int) -> List<Offer> {
  require 0 <= trip < plan.tows.size
  claim every offer in result { is_honest(offer, plan, trip) }
  claim every offer in result { warns_truly(offer.new_groundings, plan, offer.taken) }
  claim any offer in result { offer.departure == plan.tow(trip).departure }

  var departures: List<Int> = [plan.tow(trip).departure]
  (boat, earliest) = (plan.tow(trip).boat, earliest_departure(plan, trip))
  for time in boat.ready..=last_departure by spacing {
    invariant every it in departures { can_be_ordered(boat, it) }
    invariant departures.has(plan.tow(trip).departure)

    prove can_be_ordered(boat, time) by { cases boat }
    if time >= earliest and not departures.has(time) { departures.push(time) }
  }

  departures.sort()
  var found = List<Offer>()
  for i, departure in departures {
    invariant found.size == i and every j, offer in found { offer.departure == departures[j] }
    invariant every offer in found { is_honest(offer, plan, trip) }
    invariant every offer in found { warns_truly(offer.new_groundings, plan, offer.taken) }

    found.push(offer_at(plan, trip, departure))
  }

  found
}

fn offer_at(present: Plan, trip: Int, departure: Int) -> Offer {
  proved require can_be_ordered(present.tow(trip).boat, departure)
  claim result.departure == departure and is_honest(result, present, trip)
  claim warns_truly(result.new_groundings, present, result.taken)

  var plan = present
  plan.depart(trip, departure)
  tons = heaviest_load(plan, trip)
  spec departed = plan
  plan.stow(trip, tons)
  prove every other: Plan {
    is_restowed(trip, plan, other) == is_restowed(trip, departed, other)
  }

  voyage = voyages(plan)[trip]
  (casts_off, unloaded) = (voyage.casts_off(), voyage.unloaded())
  new_groundings = groundings_added(present, plan)
  Offer {
    departure,
    casts_off,
    tons,
    limit: limit_on(plan, trip),
    unloaded,
    taken: plan,
    new_groundings,
  }
}

fn groundings_added(present: Plan, taken: Plan) -> List<Grounding> {
  proved require taken.tows.size == present.tows.size
  claim warns_truly(result, present, taken)

  known = groundings_in(present)
  foretold = groundings_in(taken)
  added =
    foretold.filter(it => not known.any(other => other.trip == it.trip and other.place == it.place))
  prove every trip in 0..present.tows.size {
    every shoal: Place {
      mention(added, trip, shoal)
        == (mention(foretold, trip, shoal) and not mention(known, trip, shoal))
    }
  }

  added
}

// A tow and a shoal are named exactly if the offer would ground it there, and it isn't aground
// there now.
spec fn warns_truly(warnings: [Grounding], present: Plan, taken: Plan) -> Bool {
  opaque

  taken.tows.size == present.tows.size
    and voyages(present) returns _
    and voyages(taken) returns _
    and every trip in 0..present.tows.size {
      every shoal: Place {
        mention(warnings, trip, shoal)
          == (is_aground(taken, trip, shoal) and not is_aground(present, trip, shoal))
      }
    }
}

// A tow that gets through now is never put aground by an offer whose warning doesn't name it.
pub proof fn nobody_grounds_unwarned(offer: Offer, present: Plan, trip: Int) {
  require 0 <= trip < present.tows.size
  require warns_truly(offer.new_groundings, present, offer.taken)
  claim if stays_afloat(present, trip) and not stays_afloat(offer.taken, trip) {
    any warning in offer.new_groundings { warning.trip == trip }
  }

  prove every call in voyages(offer.taken)[trip].calls {
    if touches_bottom(offer.taken.tow(trip), call, offer.taken.forecast) {
      is_aground(offer.taken, trip, call.place)
    }
  }
}

spec fn can_be_ordered(boat: Boat, departure: Int) -> Bool {
  boat.ready <= departure <= last_departure and departure % departure_step == 0
}

// The plan that the Load button takes has the departure and the tons that are written on it, and
// she casts off when the offer says. It changes nothing else, it gets the tow through, and no
// heavier load would.
spec fn is_honest(offer: Offer, plan: Plan, trip: Int) -> Bool {
  opaque

  if not (0 <= trip < plan.tows.size and same_apart_from(trip, plan, offer.taken)) { return false }
  tow = offer.taken.tow(trip)
  tow.departure == offer.departure
    and tow.tons() == offer.tons
    and tow.hulls() == plan.tow(trip).hulls()
    and voyages(offer.taken) returns _
    and leaves_her_dock_at(voyages(offer.taken)[trip], offer.casts_off)
    and offer.unloaded == voyages(offer.taken)[trip].calls.last()?.leaves
    and stays_afloat(offer.taken, trip)
    and nothing_heavier_floats(offer.taken, trip)
}

spec fn leaves_her_dock_at(voyage: Voyage, time: Int) -> Bool {
  voyage.calls.get(voyage.sailing.loads_at)?.leaves == time
}

spec fn nothing_heavier_floats(plan: Plan, trip: Int) -> Bool {
  opaque

  0 <= trip < plan.tows.size and every other: Plan {
    if is_restowed(trip, plan, other) and voyages(other) returns _ and stays_afloat(other, trip) {
      other.tow(trip).tons() <= plan.tow(trip).tons()
    }
  }
}

// What stops a tow that has its heaviest load from taking one more ton.
fn limit_on(take plan: Plan, trip: Int) -> Limit {
  tons = plan.tow(trip).tons()
  if tons >= plan.available(trip) { return :cargo }
  if tons >= room_at(plan.tow(trip).barges, greatest_draft) { return :hulls }
  plan.stow(trip, tons + 1)
  aground = groundings(plan.tow(trip), voyages(plan)[trip], plan.forecast)
  :shoal(aground.first()?.place else panic("a heavier load than the heaviest gets through"))
}
