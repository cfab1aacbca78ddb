// The plan that the sheet opens with. It was drawn up before the river began to fall, so it has
// trouble of every kind for the dispatcher to sort out.
import ./barges { Barge, Hull }
import ./plan { Plan }
import ./tow { Tow }
import ./units { at }
import ./water { Forecast, Stage }

pub table Outlook | title: Str  | readings: [Stage; 8] {
  issued          | "As issued" | [62, 56, 48, 41, 38, 28, 21, 16]
  drought         | "Drought"   | [62, 52, 43, 35, 28, 21, 14, 8]
  rain            | "Late rain" | [62, 52, 40, 30, 34, 58, 44, 28]
}

pub fn Outlook.forecast(self) -> Forecast { Forecast { readings: @readings } }

// The ids of the opening bookings.
pub const wheat = 0
pub const road_gravel = 1
pub const barley = 2
pub const corn = 3
pub const pea_gravel = 4

pub fn first_draft() -> Plan {
  tows = [
    Tow {
      boat: :ada_mae,
      serial: 0,
      booking: wheat,
      departure: at(:mon, 10),
      barges: alike(2, :box, 1540) + alike(3, :rake, 1400),
    },
    Tow {
      boat: :big_otter,
      serial: 0,
      booking: wheat,
      departure: at(:tue, 14),
      barges: alike(4, :rake, 1380) + alike(3, :standard, 900),
    },
    Tow {
      boat: :cora_lee,
      serial: 0,
      booking: road_gravel,
      departure: at(:mon, 16),
      barges: alike(4, :box, 1750),
    },
    Tow {
      boat: :dutchman,
      serial: 0,
      booking: barley,
      departure: at(:wed, 18),
      barges: alike(2, :rake, 1300) + alike(2, :standard, 900),
    },
    Tow {
      boat: :egret,
      serial: 0,
      booking: corn,
      departure: at(:thu, 22),
      barges: alike(5, :rake, 1480),
    },
    Tow {
      boat: :fair_dealer,
      serial: 0,
      booking: pea_gravel,
      departure: at(:fri, 18),
      barges: alike(2, :box, 1180) + alike(3, :rake, 1080),
    },
  ]

  Plan.of(tows, Outlook.issued.forecast())
    else panic("the first draft has more cargo or barges than there are")
}

fn alike(count: Int, hull: Hull, tons: Int) -> List<Barge> {
  List.filled(count, Barge { hull, tons })
}
