// The week's bookings, and the towboats that are assigned to them. All of it is made up.
import json { Json }
import ./river { Place }
import ./units { at }

pub table Booking | title: Str    | from: Place | to: Place   | tons: Int | due: Int {
  wheat           | "Wheat"       | :harlan     | :port_ansel | 16_000    | at(:sat, 0)
  road_gravel     | "Road gravel" | :kettle     | :harlan     | 7_000     | at(:thu, 18)
  barley          | "Barley"      | :port_ansel | :marlow     | 4_400     | at(:fri, 18)
  corn            | "Corn"        | :marlow     | :port_ansel | 7_400     | at(:sun, 0)
  pea_gravel      | "Pea gravel"  | :kettle     | :port_ansel | 5_600     | at(:sun, 18)
}

pub fn Booking.is_upbound(self) -> Bool { @to.mile > @from.mile }

// A boat and its cargo can't leave before they're `ready`.
pub table Boat | title: Str    | captain: Str    | booking: Booking | ready: Int {
  ada_mae      | "Ada Mae"     | "R. Thibodeaux" | :wheat           | at(:mon, 6)
  big_otter    | "Big Otter"   | "L. Okafor"     | :wheat           | at(:tue, 0)
  cora_lee     | "Cora Lee"    | "M. Lindqvist"  | :road_gravel     | at(:mon, 12)
  dutchman     | "Dutchman"    | "J. Arroyo"     | :barley          | at(:tue, 12)
  egret        | "Egret"       | "P. Whitlock"   | :corn            | at(:wed, 18)
  fair_dealer  | "Fair Dealer" | "S. Nakamura"   | :pea_gravel      | at(:fri, 12)
}

pub Boat is Json

// The cargo's name as it's written inside a sentence.
pub fn Booking.cargo(self) -> Text { @title.lower_ascii() }
