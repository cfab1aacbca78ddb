import test_tabs { css, open_tab }
import ./helpers { remarks_shown, selected_on_chart }
import ./opening_week { road_gravel }
import ./passage
import ./remarks { remarks_on }
import ./samples {
  cleared_plan, cora_lee, dutchman, egret, fair_dealer, sample_plan, show_plan, varied_plan,
}
import ./units { at }

with test_tabs

test "the remarks are numbered, and each number is on the chart where it happens" {
  tab = open_tab("/")
  expect tab.texts(css(".remarks b"))
    == ["Left ashore", "Aground", "Aground", "Late", "Aground", "Berth busy"]
  expect tab.texts(css(".remarks li"))[1]
    == "2 Aground Egret reaches Crow Crossing Fri 03:12, needs 9.5 ft and finds 9.3 ft."
  expect tab.texts(css(".mark")) == ["1", "2", "3", "4", "5", "6"]

  // Friday 03:12 is at x = 638, and mile 150 is at y = 200.
  expect tab.texts(css(`.mark circle[cx="623.0"][cy="204.0"] + text`)) == ["2"]
}

test "choosing a remark selects its tow" {
  tab = open_tab("/")
  tab.click(css(".remarks li:nth-child(4) button"))
  expect selected_on_chart(tab) == ["Dutchman"]
}

test "two numbers for the same place and time stand side by side" {
  late = Remark { place: :port_ansel, time: 2 * week, trouble: :late(egret) }
  expect place_marks(cleared_plan(), [late, late]).map(it => it.middle().x) == [991.0, 975.0]
}

test "the page lists a plan's remarks, and is cleared to sail only if there are none" {
  set_time_limit(120s)
  tab = open_tab("/")
  for plan in [cleared_plan()] + List.filled_by(30, sample_plan) + List.filled_by(12, varied_plan) {
    show_plan(tab, plan)
    expected = remarks_on(plan, passage.voyages(plan))
    expect remarks_shown(tab) == expected.map(remark => remark.sentence(plan))
    expect tab.count(css(".mark")) == expected.size
    expect tab.is_visible("Cleared to sail") == expected.is_empty()
  }
}

test "one remark of any kind, even on a tow that isn't selected, withholds the clearance" {
  var plan = cleared_plan()
  gravel = plan.holds(road_gravel)
  title = each("Aground", "Berth busy", "Late", "Left ashore")
  match title {
    "Aground" => _ = plan.shift(gravel[0], gravel[1], 170)
    "Berth busy" => plan.depart(fair_dealer, at(:fri, 12))
    "Late" => plan.depart(dutchman, at(:wed, 18))
    else => plan.stow(cora_lee, 6999)
  }

  tab = open_tab("/")
  show_plan(tab, plan)
  expect tab.texts(css(".remarks li b")) == [title] and not tab.is_visible("Cleared to sail")
}
