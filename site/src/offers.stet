// The heaviest load for a departure, with what limits it and the plan that taking it would make.
import ./barges { greatest_draft, room_at }
import ./fleet { Boat }
import ./heaviest { heaviest_load }
import ./passage { groundings, voyages }
import ./plan { Plan }
import ./river { Place }
import ./tow { last_departure }
import ./units { hour }

pub type Limit = cargo | hulls | shoal(Place)
pub data Offer { key departure: Int, tons: Int, limit: Limit, unloaded: Int, taken: Plan }

pub const spacing = 6 * hour

// An offer for the tow's present departure, and one for every six hours from when it's ready.
pub fn offers_for(plan: Plan, boat: Boat) -> List<Offer> {
  var departures: List<Int> = [plan.tow(boat).departure]
  for time in boat.ready..=last_departure by spacing {
    if not departures.has(time) { departures.push(time) }
  }

  departures.sorted().filter_map(departure => offer_at(plan, boat, departure))
}

fn offer_at(take plan: Plan, boat: Boat, departure: Int) -> Offer? {
  plan.depart(boat, departure)
  tons = try heaviest_load(plan, boat)
  plan.stow(boat, tons)
  unloaded = voyages(plan)[Int(boat)].unloaded()
  Offer { departure, tons, limit: limit_on(plan, boat), unloaded, taken: plan }
}

// What stops a tow that has its heaviest load from taking one more ton.
fn limit_on(take plan: Plan, boat: Boat) -> Limit {
  tons = plan.tow(boat).tons()
  if tons >= plan.available(boat) { return :cargo }
  if tons >= room_at(plan.tow(boat).barges, greatest_draft) { return :hulls }
  plan.stow(boat, tons + 1)
  aground = groundings(plan.tow(boat), voyages(plan)[Int(boat)], plan.forecast)
  :shoal(aground.first()?.place else panic("a heavier load than the heaviest gets through"))
}
