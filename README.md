# Falling River Voyage Planner

A barge dispatcher's time and distance sheet. The Sorrel River is dropping, and six tows have a
week of grain and gravel to move. The sheet opens with six numbered remarks against it, and they can
all be cleared. The river, the fleet and the loading tables are made up.

It's a web page with no server, written in Stet. Stet's pages are experimental, and this one has
only been tried in Chromium.

    stet run --watch    # serves the page, and needs Node 22.15 or later
    stet test           # runs the tests
    stet prove          # proves the claims

## Using it

- **Select a tow** to hatch the times when each shoal is too shallow for its deepest barge.
- **Drag its line,** or use the arrow keys, to move its departure. Dotted lines show where each tow
  was before the latest change.
- **Load, add and drop barges** in the panel, shift cargo between them, or trim them level. More
  tons make a tow deeper and slower. A seventh barge takes it through each lock in two parts.
- **Drag or type the gauge readings** to change the forecast.
- **Heaviest load** answers for the present departure, and for every six hours of the week.
- **Captain's orders** prints one tow's stowage and itinerary.

The plan is saved in the browser, and shared by its tabs. Undo goes back up to 1,000 changes, but
not past a reload or a change in another tab.

## The rules that it keeps

| Rule | Proved | Only tested |
|-|-|-|
| Tons loaded plus tons ashore equal tons booked. | It holds for each booking in every plan, even one read from storage. No pile goes below zero, and no more barges are used than are owned. A shift takes from one barge just what it gives the other. | That loading and shifting move as much as they can. |
| Depth is judged when a tow really reaches a shoal. | Each leg starts when the tow left the last place, after any wait. A shoal counts as a grounding exactly if some barge needs more water than it has at that minute. | The depth between readings, each shoal's lag, and turning groundings into remarks. |
| Locks and berths are first come, first served. | Two tows never hold one at once, and none gets in ahead of one that came sooner. | That nobody waits for nothing, ties, and the length of each stop, against a model that ticks through every minute. A tow's pace. |
| Undoing a change restores every tow that it delayed. | Undo straight after a change gives back the identical plan. No times are stored apart from departures, so the rest come back with it. | Redo, and that a whole drag is one step. |
| The hatching shows when a shoal is closed. | Its spans cover exactly the minutes of the week with too little water, and needing more water never shrinks them. | Drawing them. |
| The heaviest load is the heaviest that clears. | By the loading tables, the answer floats at the pace that it gives the tow, and no heavier load that's to be had does. That test of depth agrees with the one for groundings. Trimming keeps every ton and gives the least draft, and no stowage beats the tables. | That those parts fit together, by loading the answer and heavier loads into generated plans. |

A proof says nothing about a call that panics. Late deliveries, busy berths, saving, and all that
the page draws and prints are only tested. No test presses Print, though one checks what the print
styles show.

## Where the brief was silent

The form's foot has the rules for pace, stops and depth. Besides those:

- Each boat makes one trip, for a fixed booking. Departures are on the half hour, from when the boat
  is ready. Loading comes just before, and a busy berth holds the departure up.
- Of two tows that arrive in the same minute, the one that's listed first goes first.
- A delivery is missed if unloading ends after it's due, or if any cargo is left ashore. A wait at a
  lock is drawn, and is in the orders, but isn't a remark.
- Cargo shifts only within a booking, so only the two wheat tows can trade.
- The heaviest load uses the tow's present barges, and takes no cargo from another tow. It's only
  about that tow's depth, so the answer also lists the remarks that the whole sheet would then have.
- A trip may run past Sunday, when the gauge is taken to stay at its last reading.

## The code

In site/src, the rules have no vars or views. From the bottom up, they're `river`, `water`,
`barges`, `voyage`, `traffic`, `fleet`, `tow`, `plan`, `passage`, `remarks`, `heaviest`, `offers`,
`log` and `worksheet`. `desk` has the state, and `app` puts the views together.

The page uses Stet's look, icons, dialogs, tabs, toasts, shortcuts, data tables and undo history.
It leaves out these parts:

- **zoomable,** since it pans by dragging, and here a drag moves a tow.
- **panes,** since they fill a box of fixed height, and the form is one sheet that scrolls.
- **data_table for the barges,** which are a form of sliders and fields. The three tables use it.
- **tooltips,** since each figure is written on the sheet, so that it shows on a touch screen too.
- **sortable and menus,** since nothing is put in order by hand, and every choice is plain text.
