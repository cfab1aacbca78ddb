// The heaviest load for a departure, with what limits it and the plan that taking it would make.
import ./barges { greatest_draft, room_at }
import ./fleet { Boat }
import ./heaviest { heaviest_load }
import ./passage { groundings, is_aground, stays_afloat, touches_bottom, voyages }
import ./plan { Plan, is_restowed, same_apart_from }
import ./remarks { Remark, groundings_in, mention }
import ./river { Place }
import ./tow { departure_step, last_departure }
import ./units { hour }

pub type Limit = cargo | hulls | shoal(Place)

pub data Offer {
  key departure: Int,
  tons: Int,
  limit: Limit,
  unloaded: Int,
  taken: Plan,
  new_groundings: List<Remark>,
}

pub const spacing = 6 * hour

// An offer for the tow's present departure, and one for every six hours from when it's ready.
pub fn offers_for(plan: Plan, boat: Boat) -> List<Offer> {
  claim every offer in result { is_honest(offer, plan, boat) }
  claim every offer in result { warns_truly(offer.new_groundings, plan, offer.taken) }
  claim any offer in result { offer.departure == plan.tow(boat).departure }

  var departures: List<Int> = [plan.tow(boat).departure]
  for time in boat.ready..=last_departure by spacing {
    if not departures.has(time) { departures.push(time) }
  }

  departures.sorted().filter_map(departure => offer_at(plan, boat, departure))
}

fn offer_at(present: Plan, boat: Boat, departure: Int) -> Offer? {
  proved require can_be_ordered(boat, departure)
  claim result is some(offer) and offer.departure == departure and is_honest(offer, present, boat)
  claim result is some(offer) and warns_truly(offer.new_groundings, present, offer.taken)

  var plan = present
  plan.depart(boat, departure)
  tons = try heaviest_load(plan, boat)
  spec departed = plan
  plan.stow(boat, tons)
  prove every other: Plan {
    is_restowed(boat, plan, other) == is_restowed(boat, departed, other)
  }

  unloaded = voyages(plan)[Int(boat)].unloaded()
  new_groundings = groundings_added(present, plan)
  Offer { departure, tons, limit: limit_on(plan, boat), unloaded, taken: plan, new_groundings }
}

fn groundings_added(present: Plan, taken: Plan) -> List<Remark> {
  claim warns_truly(result, present, taken)

  known = groundings_in(present)
  foretold = groundings_in(taken)
  added = foretold.filter(remark => remark.is_new(known))
  prove every boat: Boat {
    every shoal: Place {
      mention(added, boat, shoal)
        == (mention(foretold, boat, shoal) and not mention(known, boat, shoal))
    }
  }

  added
}

// A tow and a shoal are named exactly if the offer would ground it there, and it isn't aground
// there now.
spec fn warns_truly(warnings: [Remark], present: Plan, taken: Plan) -> Bool {
  opaque

  voyages(present) returns _ and voyages(taken) returns _ and every boat: Boat {
    every shoal: Place {
      mention(warnings, boat, shoal)
        == (is_aground(taken, boat, shoal) and not is_aground(present, boat, shoal))
    }
  }
}

// A tow that gets through now is never put aground by an offer whose warning doesn't name it.
pub proof fn nobody_grounds_unwarned(offer: Offer, present: Plan, boat: Boat) {
  require warns_truly(offer.new_groundings, present, offer.taken)
  claim if stays_afloat(present, boat) and not stays_afloat(offer.taken, boat) {
    any warning in offer.new_groundings { warning.boat == boat }
  }

  prove every call in voyages(offer.taken)[Int(boat)].calls {
    if touches_bottom(offer.taken.tow(boat), call, offer.taken.forecast) {
      is_aground(offer.taken, boat, call.place)
    }
  }
}

spec fn can_be_ordered(boat: Boat, departure: Int) -> Bool {
  boat.ready <= departure <= last_departure and departure % departure_step == 0
}

// The plan that the Load button takes has the departure and the tons that are written on it. It
// changes nothing else, it gets the tow through, and no heavier load would.
spec fn is_honest(offer: Offer, plan: Plan, boat: Boat) -> Bool {
  opaque

  tow = offer.taken.tow(boat)
  tow.departure == offer.departure
    and tow.tons() == offer.tons
    and tow.barges.map(barge => barge.hull) == plan.tow(boat).barges.map(barge => barge.hull)
    and same_apart_from(boat, plan, offer.taken)
    and voyages(offer.taken) returns _
    and offer.unloaded == voyages(offer.taken)[Int(boat)].calls.last()?.leaves
    and stays_afloat(offer.taken, boat)
    and nothing_heavier_floats(offer.taken, boat)
}

spec fn nothing_heavier_floats(plan: Plan, boat: Boat) -> Bool {
  opaque

  every other: Plan {
    if is_restowed(boat, plan, other) and voyages(other) returns _ and stays_afloat(other, boat) {
      other.tow(boat).tons() <= plan.tow(boat).tons()
    }
  }
}

// What stops a tow that has its heaviest load from taking one more ton.
fn limit_on(take plan: Plan, boat: Boat) -> Limit {
  tons = plan.tow(boat).tons()
  if tons >= plan.available(boat) { return :cargo }
  if tons >= room_at(plan.tow(boat).barges, greatest_draft) { return :hulls }
  plan.stow(boat, tons + 1)
  aground = groundings(plan.tow(boat), voyages(plan)[Int(boat)], plan.forecast)
  :shoal(aground.first()?.place else panic("a heavier load than the heaviest gets through"))
}
