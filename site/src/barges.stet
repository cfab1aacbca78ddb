// The loading tables, which say how deep a barge sits with so many tons aboard.
import json { Json }

// Every hull draws this many tenths of a foot when it's empty.
pub const light_draft = 16

// A moving barge sinks half a foot below its draft, so it needs that much more water.
pub const squat = 5

pub table Hull | title: Str | feet_wide: Int | tons_per_tenth: Int | full_draft: Int | owned: Int {
  standard     | "Standard" | 26             | 14                  | 90              | 10
  rake         | "Rake"     | 35             | 20                  | 110             | 20
  box          | "Box"      | 35             | 22                  | 120             | 10
}

pub Hull is Json

// The most that a hull carries without sitting deeper than `draft`.
pub fn Hull.tons_at(self, draft: Int) -> Int {
  (draft.clamp(light_draft, @full_draft) - light_draft) * @tons_per_tenth
}

pub fn Hull.capacity(self) -> Int { @tons_at(@full_draft) }

// The largest hull carries this much.
pub const greatest_load = 2288

pub type Load = Int where 0 <= it <= greatest_load
pub data Barge { hull: Hull, tons: Load } where 0 <= tons <= hull.capacity()
pub Barge is Json

pub spec fn Barge.is_full(self) -> Bool { @tons == @hull.capacity() }

// A draft is rounded up, which is the safe side.
pub fn Barge.draft(self) -> Int {
  claim light_draft <= result <= @hull.full_draft

  // The loading table reads the same in both directions.
  claim every limit: Int {
    if limit >= light_draft { (result <= limit) == (@tons <= @hull.tons_at(limit)) }
  }

  light_draft + @tons.ceil_div(@hull.tons_per_tenth)
}

pub fn tons_aboard(barges: [Barge]) -> Int { barges.sum(barge => barge.tons) }

// The most that these barges carry between them, if none sits deeper than `draft`.
pub fn room_at(barges: [Barge], draft: Int) -> Int {
  barges.sum(barge => barge.hull.tons_at(draft))
}

pub proof fn room_goes_by_hulls(some_barges: [Barge], others: [Barge]) {
  require some_barges.map(barge => barge.hull) == others.map(barge => barge.hull)
  claim every draft: Int { room_at(some_barges, draft) == room_at(others, draft) }

  prove some_barges.size == others.size
}

// No hull sits deeper than this when it's full.
pub const greatest_draft = 120

claim every hull: Hull {
  hull.full_draft <= greatest_draft and hull.capacity() <= greatest_load
}

pub fn deepest_draft(barges: [Barge]) -> Int {
  claim every barge in barges { barge.draft() <= result }
  claim result == light_draft or barges.any(barge => barge.draft() == result)
  claim light_draft <= result <= greatest_draft

  var deepest = light_draft
  for barge in barges { deepest = max(deepest, barge.draft()) }
  deepest
}

// Spreads a load over the same barges, so that the deepest sits as high as it can.
pub fn trimmed(barges: [Barge], tons: Int) -> List<Barge> {
  require 0 <= tons <= room_at(barges, greatest_draft)
  claim tons_aboard(result) == tons
  claim result.map(barge => barge.hull) == barges.map(barge => barge.hull)
  claim every limit in light_draft..=greatest_draft {
    if tons <= room_at(barges, limit) { deepest_draft(result) <= limit }
  }

  var draft = light_draft
  while room_at(barges, draft) < tons {
    invariant light_draft <= draft <= greatest_draft and room_at(barges, draft - 1) <= tons
    invariant every less in light_draft..draft { room_at(barges, less) < tons }

    draft += 1
  }

  // There may be room to spare at that draft, so each barge gives up some of its last tenth.
  var spare = room_at(barges, draft) - tons
  var loaded = List<Barge>()
  for i, barge in barges {
    invariant tons_aboard(loaded) + room_at(barges[i..], draft) == tons + spare
    invariant 0 <= spare <= room_at(barges[i..], draft) - room_at(barges[i..], draft - 1)

    prove room_at(barges[i + 1..], draft - 1) <= room_at(barges[i + 1..], draft)
    most = barge.hull.tons_at(draft)
    given_up = min(spare, most - barge.hull.tons_at(draft - 1))
    loaded.push(Barge { hull: barge.hull, tons: most - given_up })
    spare -= given_up
  }

  loaded
}
