import test_tabs { css, open_tab }
import ./helpers { select_tow }

with test_tabs

test "the orders have the load, and a line for each place with its waits" {
  tab = open_tab("/")
  select_tow(tab, "Big Otter")
  tab.click("Captain’s orders")
  expect tab.has_text(css(".charge"), "take 8,220 t of wheat from Harlan Elevator to Port Ansel")
  expect tab.texts(css(".particulars dd")) == ["Tue 14:00", "8.5 ft", "9.0 ft", "14 min a mile"]
  expect tab.texts(css(".stowage li"))[3..5] == ["Rake 1,380 t, 8.5 ft", "Standard 900 t, 8.1 ft"]
  expect tab.texts(css("dialog tbody tr > :nth-child(3)"))[..3]
    == ["Tue 09:20", "Tue 19:08", "Wed 00:16"]
  lines = tab.texts(css("dialog td.wrap"))
  expect lines[..4] == [
    "Load, and cast off Tue 14:00.",
    "Expect 11.2 ft of water, 2.2 ft to spare.",
    "Wait 30 min for Cora Lee. Lock in two parts, out Wed 04:46.",
    "Pass.",
  ]
  expect tab.has_text(css(".basis"), "from Monday on: 6.2 ft, 5.6 ft, 4.8 ft")
  expect lines[10..] == ["Unload by Fri 15:10."]
  expect not tab.is_visible("Do not sail on these orders.")
}

test "the orders give the real time of casting off, when the berth is busy" {
  tab = open_tab("/")
  select_tow(tab, "Ada Mae")
  tab.type("Day of departure", "Tuesday")
  select_tow(tab, "Big Otter")
  tab.click("Captain’s orders")
  expect tab.texts(css(".particulars dd"))[0] == "Tue 14:40"
}

test "orders that would put a tow aground say not to sail" {
  tab = open_tab("/")
  tab.click("Captain’s orders")
  expect tab.is_visible("Do not sail on these orders.")
  expect tab.texts(css("dialog td.wrap"))[1] == "AGROUND: 9.3 ft of water, 0.2 ft short."
}

test "only the orders go on paper" {
  tab = open_tab("/")
  tab.click("Captain’s orders")
  expect tab.is_visible("Print")
  tab.set_printing(true)
  expect tab.is_visible("Sailing orders: M/V Egret") and tab.is_visible(css(".cautions"))
  expect not tab.is_visible("Print") and not tab.is_visible(css("#chart"))
}
