import test_tabs { BrowserTab, css, open_blank_tab }
import ./helpers { enter, select_tow }
import ./plan { Plan }
import ./samples { saved_plan }

with test_tabs

data Stroke { target: Text, from: (F64, F64), to: (F64, F64) }

fn plan_after(tab: BrowserTab, stroke: Stroke) -> Plan? {
  tab.finger_down(stroke.target, stroke.from.0, stroke.from.1)
  tab.finger_move(stroke.target, stroke.to.0, stroke.to.1)
  tab.finger_up()
  saved_plan(tab)
}

test "typing and then dragging with a finger is the same as if Enter came between" {
  set_time_limit(300s)
  tab = open_blank_tab()
  tab.add_touch_screen()
  tab.visit("/")
  for (field, text) in [("Tons in barge 1", "1000"), ("Gauge on Tue", "1.0")] {
    // These are another tow's line, the selected tow's, a reading and a load's slider.
    for stroke in [
      Stroke { target: css("#chart"), from: (192.0, 56.0), to: (252.0, 56.0) },
      Stroke { target: css("#chart"), from: (612.0, 161.6), to: (552.0, 161.6) },
      Stroke { target: css("#gauge"), from: (622.0, 52.0), to: (622.0, 22.0) },
      Stroke { target: "Load barge 1", from: (80.0, 8.0), to: (25.0, 8.0) },
    ] {
      tab.click("Start over")
      select_tow(tab, "Egret")
      enter(tab, field, text)
      entered = saved_plan(tab)
      expected = plan_after(tab, stroke)
      expect expected != entered

      tab.click("Start over")
      select_tow(tab, "Egret")
      tab.type(field, text)
      expect plan_after(tab, stroke) == expected
    }
  }
}
