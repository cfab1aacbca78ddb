// The Sorrel River, which is made up. Its miles are counted up from the mouth.
import json { Json }
import ./units { hour }

pub type Kind = dock | lock | shoal

// The places are in order, going downstream. A shoal has `at_zero` tenths of a foot over it when
// the gauge at Harlan reads zero, and feels a change at the gauge `lag` minutes later.
pub table Place | title: Str        | mile: Int | kind: Kind | at_zero: Int | lag: Int {
  harlan        | "Harlan Elevator" | 240       | :dock      | 0            | 0
  widows_bar    | "Widow’s Bar"     | 218       | :shoal     | 62           | 2 * hour
  lock_3        | "Lock 3"          | 196       | :lock      | 0            | 0
  marlow        | "Marlow Landing"  | 174       | :dock      | 0            | 0
  crow_crossing | "Crow Crossing"   | 150       | :shoal     | 55           | 8 * hour
  lock_2        | "Lock 2"          | 126       | :lock      | 0            | 0
  kettle        | "Kettle Quarry"   | 102       | :dock      | 0            | 0
  hogback       | "Hogback Shoal"   | 78        | :shoal     | 53           | 14 * hour
  lock_1        | "Lock 1"          | 54        | :lock      | 0            | 0
  deacon_flats  | "Deacon Flats"    | 28        | :shoal     | 56           | 18 * hour
  port_ansel    | "Port Ansel"      | 0         | :dock      | 0            | 0
}

pub Place is Json

pub const length = Place.harlan.mile

pub fn docks() -> List<Place> { Place.all.filter(place => place.kind == :dock) }

pub fn shoals() -> List<Place> { Place.all.filter(place => place.kind == :shoal) }

// Every place from one to another, in the order that a tow meets them.
pub fn route(from: Place, to: Place) -> List<Place> {
  claim result.first() == from and result.last() == to
  claim every place: Place {
    result.has(place) == (min(from.mile, to.mile) <= place.mile <= max(from.mile, to.mile))
  }

  claim every step in 1..result.size {
    miles_between(result[step], to) < miles_between(result[step - 1], to)
  }

  (first, last) = (Int(from), Int(to))
  List.filled_by(
    (last - first).abs() + 1,
    step => Place.all[if first <= last { first + step } else { first - step }],
  )
}

pub fn miles_between(from: Place, to: Place) -> Int { (from.mile - to.mile).abs() }

expect route(:marlow, :kettle) == [Place.marlow, :crow_crossing, :lock_2, :kettle]
expect route(:marlow, :harlan) == [Place.marlow, :lock_3, :widows_bar, :harlan]
expect miles_between(:kettle, :marlow) == 72
