// The plan as the page first saved it, when the bookings were always the opening ones and each boat
// made one trip. Browsers may still hold such a save, so these types mustn't change.
import json { Json }
import ./barges { Barge, Hull, tons_aboard }
import ./bookings { BookingId }
import ./fleet { Boat }
import ./opening_week { barley, corn, opening_bookings, pea_gravel, road_gravel, wheat }
import ./tow { departure_step, last_departure, most_barges }
import ./water { Forecast }

pub data TowV1 { boat: Boat, departure: Int, barges: List<Barge> }
  where boat.ready <= departure <= last_departure
    and departure % departure_step == 0
    and 1 <= barges.size <= most_barges

pub TowV1 is Json

pub type PlanV1 {
  pub readonly tows: [TowV1; 6],
  pub readonly piles: [Int; 5],
  pub readonly forecast: Forecast,
}
  claim every i, tow in @tows { Int(tow.boat) == i }
  claim every id in 0..5 {
    tons_loaded(@tows, id) + @piles[id] == opening_bookings[id].tons
  }
  claim every pile in @piles { pile >= 0 }
  claim every hull in Hull.all { hulls_in_use(@tows, hull) <= hull.owned }

pub PlanV1 is Json

pub table booking_carried_by(boat: Boat) -> BookingId {
  :ada_mae or :big_otter => wheat
  :cora_lee              => road_gravel
  :dutchman              => barley
  :egret                 => corn
  :fair_dealer           => pea_gravel
}

fn tons_loaded(tows: [TowV1; 6], id: Int) -> Int {
  tows.sum(tow => if booking_carried_by(tow.boat) == id { tons_aboard(tow.barges) } else { 0 })
}

pub fn hulls_in_use(tows: [TowV1; 6], hull: Hull) -> Int {
  tows.sum(tow => tow.barges.count(barge => barge.hull == hull))
}
