// How a plan is saved, and how an old save is brought up to date as it's read.
part of plan

pub Plan is Json {
  is_saved = true
  version = 2

  fn upgrade(take old: PlanV1) -> Plan {
    tows = old.tows.map(it => Tow {
      boat: it.boat,
      serial: 0,
      booking: booking_carried_by(it.boat),
      departure: it.departure,
      barges: it.barges,
    })

    var piles = [0; most_bookings]
    for id, pile in old.piles {
      invariant every other, it in piles {
        it == if other < id { old.piles[other] } else { 0 }
      }

      piles[id] = pile
    }

    prove every id in 0..most_bookings {
      tons_loaded(tows, id) == old.tows.sum(it => if booking_carried_by(it.boat) == id {
        tons_aboard(it.barges)
      } else {
        0
      })
    }

    prove every id in 0..most_bookings {
      tons_loaded(tows, id) + piles[id] == if id < 5 { opening_bookings[id].tons } else { 0 }
    }

    hulls = hulls_by_boat(tows)
    prove every hull: Hull { hulls_in_use(hulls, hull) <= hull.owned } by {
      keeps_its_barges(old, hulls, hull)
    }

    Plan { bookings: opening_by_id(), piles, hulls, tows, forecast: old.forecast }
  }
}

proof fn keeps_its_barges(saved: PlanV1, hulls: [List<Hull>; 6], hull: Hull) {
  require every i in 0..6 { hulls[i] == saved.tows[i].barges.map(barge => barge.hull) }
  claim hulls_in_use(hulls, hull) <= hull.owned

  prove every i in 0..6 {
    hulls[i].count(it => it == hull) == saved.tows[i].barges.count(it => it.hull == hull)
  }

  prove hulls_in_use(hulls, hull) == old_save.hulls_in_use(saved.tows, hull)
}
