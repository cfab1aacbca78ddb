import ./passage { voyages }
import ./plan { Hold, first_draft }
import ./samples { ada_mae, egret }
import ./units { at }

fn ada_leaving(time: Int) -> Plan {
  var plan = first_draft()
  plan.depart(ada_mae, time)
  plan
}

test "a whole drag is one step, and undoing it restores the tow that it delayed" {
  var sheet = Worksheet(first_draft())
  sheet.pencil(ada_leaving(at(:tue, 0)))
  sheet.pencil(ada_leaving(at(:tue, 12)))
  sheet.ink()
  expect voyages(sheet.shown())[1].casts_off() == at(:tue, 16) + 40
  sheet.undo()
  expect voyages(sheet.shown()) == voyages(first_draft()) and not sheet.can_undo()
  sheet.redo()
  expect sheet.shown() == ada_leaving(at(:tue, 12)) and not sheet.can_redo()
}

test "penciling that's rubbed out, or that changes nothing, leaves no step" {
  var sheet = Worksheet(first_draft())
  sheet.pencil(ada_leaving(at(:tue, 0)))
  sheet.rub_out()
  sheet.ink()
  sheet.pencil(first_draft())
  sheet.ink()
  expect sheet.shown() == first_draft() and not sheet.can_undo()
}

fn egret_with(tons: Int) -> Plan {
  var plan = first_draft()
  plan.load(Hold { trip: egret, position: 0 }, tons)
  plan
}

test "Undo goes back through exactly 1,000 changes, and Redo forward through them all" {
  changes = each(999, 1000, 1001, 1400)
  oldest = max(changes - 1000, 0)
  var sheet = Worksheet(egret_with(0))
  for tons in 1..=changes {
    sheet.pencil(egret_with(tons))
    sheet.ink()
  }

  for tons in reverse oldest..changes {
    sheet.undo()
    expect sheet.shown() == egret_with(tons)
  }

  expect not sheet.can_undo()
  for tons in oldest + 1..=changes {
    sheet.redo()
    expect sheet.shown() == egret_with(tons)
  }

  expect not sheet.can_redo()
}

// With so few plans, a change often leads back to an earlier one.
type FewTons = Int where 0 <= it <= 3
type Step = change(FewTons) | pencil(FewTons) | ink | rub_out | undo | redo

test "a worksheet agrees with a plain list of plans and a place in it" (steps: [Step; 60]) {
  var sheet = Worksheet(egret_with(0))
  var kept: List<Int> = [0], place = 0, shown = 0
  for step in steps {
    if step is :change(tons) | :pencil(tons) {
      sheet.pencil(egret_with(tons))
      shown = tons
    }

    match step {
      :pencil(_) => {}
      :change(_) | :ink => {
        sheet.ink()
        if shown != kept[place] {
          place += 1
          kept.truncate(place)
          kept.push(shown)
        }
      }
      :rub_out => sheet.rub_out()
      :undo => {
        sheet.undo()
        place = max(place - 1, 0)
      }
      :redo => {
        sheet.redo()
        place = min(place + 1, kept.size - 1)
      }
    }

    if step is not :pencil(_) { shown = kept[place] }
    expect sheet.shown() == egret_with(shown) and sheet.inked == egret_with(kept[place])
    expect (sheet.can_undo(), sheet.can_redo()) == (place > 0, place < kept.size - 1)
  }
}
