// The company's towboats, which are made up.
import json { Json }
import ./units { at }

// A boat can't leave before she's `ready`.
pub table Boat | title: Str    | captain: Str    | ready: Int {
  ada_mae      | "Ada Mae"     | "R. Thibodeaux" | at(:mon, 6)
  big_otter    | "Big Otter"   | "L. Okafor"     | at(:tue, 0)
  cora_lee     | "Cora Lee"    | "M. Lindqvist"  | at(:mon, 12)
  dutchman     | "Dutchman"    | "J. Arroyo"     | at(:tue, 12)
  egret        | "Egret"       | "P. Whitlock"   | at(:wed, 18)
  fair_dealer  | "Fair Dealer" | "S. Nakamura"   | at(:fri, 12)
}

pub Boat is Json
