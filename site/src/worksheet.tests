import ./first_draft { first_draft }
import ./passage { voyages }
import ./units { at }

fn ada_leaving(time: Int) -> Plan {
  var plan = first_draft()
  plan.depart(:ada_mae, time)
  plan
}

test "a whole drag is one step, and undoing it restores the tow that it delayed" {
  var sheet = Worksheet(first_draft())
  sheet.pencil(ada_leaving(at(:tue, 0)))
  sheet.pencil(ada_leaving(at(:tue, 12)))
  sheet.ink()
  expect voyages(sheet.shown())[1].casts_off() == at(:tue, 16) + 40
  sheet.undo()
  expect voyages(sheet.shown()) == voyages(first_draft()) and not sheet.can_undo()
  sheet.redo()
  expect sheet.shown() == ada_leaving(at(:tue, 12)) and not sheet.can_redo()
}

test "penciling that's rubbed out, or that changes nothing, leaves no step" {
  var sheet = Worksheet(first_draft())
  sheet.pencil(ada_leaving(at(:tue, 0)))
  sheet.rub_out()
  sheet.ink()
  sheet.pencil(first_draft())
  sheet.ink()
  expect sheet.shown() == first_draft() and not sheet.can_undo()
}
