// The week that the sheet opens with, which is made up. It was drawn up before the river began to
// fall, so it has groundings, a busy berth, a late delivery and cargo ashore to sort out.
import ./barges { Barge, Hull }
import ./bookings { Booking, is_same_name }
import ./tow { Tow }
import ./units { at }
import ./water { Forecast, Stage }

// Each booking's id is its place in `opening_bookings`.
pub const wheat = 0
pub const road_gravel = 1
pub const barley = 2
pub const corn = 3
pub const pea_gravel = 4

// Old saves have no bookings of their own, and are read with these. Changing their tons would make
// those saves unreadable, and any other change would alter them. So first give old_save a copy.
pub const opening_bookings = [
  Booking { name: "Wheat", from: :harlan, to: :port_ansel, tons: 16_000, due: at(:sat, 0) },
  Booking { name: "Road gravel", from: :kettle, to: :harlan, tons: 7_000, due: at(:thu, 18) },
  Booking { name: "Barley", from: :port_ansel, to: :marlow, tons: 4_400, due: at(:fri, 18) },
  Booking { name: "Corn", from: :marlow, to: :port_ansel, tons: 7_400, due: at(:sun, 0) },
  Booking { name: "Pea gravel", from: :kettle, to: :port_ansel, tons: 5_600, due: at(:sun, 18) },
]

// Each boat makes one trip.
pub const opening_tows = [
  Tow {
    boat: :ada_mae,
    serial: 0,
    booking: wheat,
    departure: at(:mon, 10),
    barges: alike(2, :box, 1540) + alike(3, :rake, 1400),
  },
  Tow {
    boat: :big_otter,
    serial: 0,
    booking: wheat,
    departure: at(:tue, 14),
    barges: alike(4, :rake, 1380) + alike(3, :standard, 900),
  },
  Tow {
    boat: :cora_lee,
    serial: 0,
    booking: road_gravel,
    departure: at(:mon, 16),
    barges: alike(4, :box, 1750),
  },
  Tow {
    boat: :dutchman,
    serial: 0,
    booking: barley,
    departure: at(:wed, 18),
    barges: alike(2, :rake, 1300) + alike(2, :standard, 900),
  },
  Tow {
    boat: :egret,
    serial: 0,
    booking: corn,
    departure: at(:thu, 22),
    barges: alike(5, :rake, 1480),
  },
  Tow {
    boat: :fair_dealer,
    serial: 0,
    booking: pea_gravel,
    departure: at(:fri, 18),
    barges: alike(2, :box, 1180) + alike(3, :rake, 1080),
  },
]

fn alike(count: Int, hull: Hull, tons: Int) -> List<Barge> {
  List.filled(count, Barge { hull, tons })
}

// The week opens with the forecast as issued.
pub table ForecastToTry | title: Str  | readings: [Stage; 8] {
  issued                | "As issued" | [62, 56, 48, 41, 38, 28, 21, 16]
  drought               | "Drought"   | [62, 52, 43, 35, 28, 21, 14, 8]
  rain                  | "Late rain" | [62, 52, 40, 30, 34, 58, 44, 28]
}

pub fn ForecastToTry.forecast(self) -> Forecast { Forecast { readings: @readings } }

// The prover can work out the keys of a plain list of names, but not of the bookings themselves.
const opening_names: List<Text> = opening_bookings.map(booking => copy booking.name)

pub proof fn opening_names_differ(one: Int, other: Int) {
  require 0 <= one < 5 and 0 <= other < 5 and one != other
  claim not is_same_name(opening_bookings[one].name, opening_bookings[other].name)

  prove not is_same_name(opening_names[one], opening_names[other]) by {
    cases one
    cases other
  }

  prove every id in 0..5 { opening_bookings[id].name == opening_names[id] }
}
