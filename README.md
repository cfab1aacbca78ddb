# Falling River Voyage Planner

A barge dispatcher's time and distance sheet. The Sorrel River is dropping, and six boats have a
week of grain and gravel to move. The sheet opens with six numbered remarks against it, and they can
all be cleared. She can take bookings of her own, give a boat up to three trips, and hand a trip to
another boat. The river, the fleet and the loading tables are made up.

It's a web page with no server, written in Stet. Stet's pages are experimental, and this one has
only been tried in Chromium.

    stet run --watch    # serves the page, and needs Node 22.15 or later
    stet test           # runs the tests
    stet prove          # proves the claims

## The owner's rules

1. **A heaviest load that grounds another tow says so,** and may still be taken. A remark is new if
   the present sheet has none of the same kind for the same tow and place, or, for cargo ashore, for
   the same booking. Other times or figures don't make it new. The answer marks and counts the new
   remarks. It warns of each new grounding by tow and shoal, and that departure's bar is marked too.
2. **The river goes on falling when the forecast ends.** If the last reading is below Sunday's, the
   gauge falls by that much a day, evenly and rounded down, until it reads zero. Otherwise it holds
   at the last reading, so a rise is never carried on. Each shoal follows after its lag.
3. **A captain is told of a tow aground ahead.** The orders have a caution for each grounding of
   another tow at a shoal that this one reaches in the same minute or later, whichever way either is
   bound. These follow the tow's own cautions, in order of time, and a tie goes to the tow that's
   listed first. They change no times, add no remarks, and don't bring on "Do not sail".
4. **Start over asks first.** Declining, or Escape, changes nothing, and agreeing is one step that
   Undo takes back. A reload may drop a figure that has been typed and not yet entered.
5. **She keeps up to 12 bookings.** Each has a name of 1 to 20 characters, unique whatever its
   capitals, two different docks, 1 to 50,000 whole tons, and a due time on the half hour, from
   Mon 00:00 to next Sun 23:30. Anything else is refused with the reason, as is booking fewer tons
   than are loaded. A new booking is all ashore. Its trips follow a change of docks, with their
   loads, and go when it's cancelled. One without trips has a "with no tow" remark at its due time.
6. **A boat makes up to three trips, in order, or none.** One is added at the end, and any may be
   removed, which puts its cargo ashore and leaves the others' ordered departures alone. Each is a
   tow under all of the rules, and later ones are named "Ada Mae (2)" and "Ada Mae (3)". Ties go by
   boat, then trip. Cargo shifts between any trips of one booking.
7. **A boat keeps her barges all week,** even when idle, and they count once against those owned.
   Adding or dropping one does so on all her trips, and each dropped load goes to its own booking.
8. **A boat is never in two places.** She starts the week where her first trip loads. The minute
   that she's unloaded, she runs empty to her next trip's dock, at the pace for 0 t and the empty
   draft, taking her turn at each lock. That run belongs to the later trip, and its shoals count for
   rule 3. She joins the berth's queue when loading should start, or when she gets there if that's
   later, and queues afresh even where she has just unloaded. Getting there later is a "Boat late"
   remark, at her arrival, and any wait for the berth counts from then.
9. **A new trip is empty.** It's ordered for the first half hour by which she could be there and
   loaded, given a free berth, but Sun 23:30 at the latest. A first trip is ordered for her ready
   time. Heaviest load leaves out the six-hourly departures that she couldn't be there and loaded
   for, and its warnings cover her own later trips.
10. **"With that change" covers every trip that's there both before and after.** Times past next
    Sunday read "week 3 Mon 04:00", and so on. Long orders print on further pages.
11. **A trip may be handed to another boat,** unless she has three. It keeps its booking and its
    ordered departure, or takes her ready time if that's later. Its cargo moves into her barges,
    trimmed level. It goes just ahead of the first of her trips that's ordered for later, or else
    last, even if that makes a tow late or puts one aground. It stays selected, and is the same trip
    to "With that change". No boat's barges change, nor any other trip's loads, ordered departure or
    order. One Undo gives it back, in its old place and stowed as it was.

## Using it

- **Choose a boat** to see her trips, to add one for any booking, or to remove one.
- **Select a tow,** in that list or by its line, to hatch the times when each shoal is too shallow
  for its deepest barge. An empty run is dashed.
- **Hand it to another boat** by choosing her under its departure, and pressing Hand over.
- **Drag its line,** or use the arrow keys, to move its departure. Dotted lines show where each tow
  was before the latest change. A press within reach of several tows takes the one whose line or dot
  is nearest, but the selected tow if hers is no more than 2 pixels further. A name takes its own tow.
- **Load, add and drop barges** in the panel, shift cargo between them, or trim them level. More
  tons make a tow deeper and slower. A seventh barge takes it through each lock in two parts.
- **Drag or type the gauge readings** to change the forecast.
- **Heaviest load** answers for the present departure, and for every six hours that she could make. If
  a late boat or a busy berth would hold that load up, it says both when she's ordered for and when
  she'd cast off.
- **Captain's orders** prints one tow's stowage and itinerary.
- **Add, change and cancel bookings** in their table, below the remarks. Each row shows its pencil
  and its whole × at every width, by touch as by mouse.

Scrolling, zooming, or tapping the chart or blank paper never changes the plan. On a touch screen:

- A finger that stays within 8 pixels of where it landed is a tap, which only selects the tow.
- From a tow's line, one that sets off more sideways than up or down drags it, and any other scrolls
  the page. From a reading, it drags the reading. Once begun, a drag follows the finger from where it
  landed, so a single half hour or tenth can still be had.
- A tap on a barge's slider, or a sideways drag, sets its load. A touch that becomes a scroll or a
  pinch leaves the plan, Undo and Redo as they were, and so does one that stops the page scrolling.
- A second finger, or an interruption, takes back any drag. A pinch begun on a line zooms as it does
  elsewhere.
- A tap on the paper beside a button doesn't press it, however near it is.

A figure that's refused says what its field takes: whole tons, or feet from 0 to 8 in tenths. A tow's
name is whole at any departure. On a narrow screen, the chart slides sideways to a tow's departure as
the sheet opens and when it's chosen in the panel, and the names of places stay in view.

The plan is saved in the browser, where it outlasts a crash, and is shared by its tabs. Undo goes
back up to 1,000 changes, but not past a reload or a change in another tab. In a field, Ctrl+Z takes
back the typing until that's entered, and then undoes as it does anywhere else. A plan from before
there were bookings of her own still opens, but that earlier page can't read one that's saved now.
So does a plan from before trips could be handed over, and that page may refuse one in which a trip
has been.

## The rules that it keeps

| Rule | Proved | Only tested |
|-|-|-|
| Tons loaded plus tons ashore equal tons booked. | It holds for each booking, over all of its trips, whatever is added, changed or removed. No more is loaded than is booked. A boat has the same barges on all her trips, and the boats never have more barges than are owned. | The tally that the page shows. |
| A boat is never in two places. | No trip starts loading until her earlier ones are unloaded. The minute that one is, she runs empty to the next one's dock, at the pace for 0 t. She joins the queue to load when loading should start, or when she gets there if that's later. | That she starts the week where her first trip loads. That a new trip is ordered for the first half hour that she could make. The names of later trips. |
| Bookings and trips keep to their limits. | No plan has over 12 bookings, two of the same name, a trip without a booking, or over three trips for a boat. A booking that's properly filled in is refused exactly if it's a thirteenth, its name is taken or it has fewer tons than are loaded, and then nothing changes. Saving one leaves the other bookings, and every load and ordered departure, alone. Cancelling one takes just its own trips. A new trip is empty and comes last, and adding or removing one leaves the others' loads and ordered departures alone. | That a boat with fewer than three trips can always take another, whether new or handed over. Which entries count as properly filled in, which names count as the same, and the reason for a refusal. That an old saved plan opens with the same answers. |
| Handing a trip over disturbs no other. | A trip can't go to its own boat or to one that has three, and a refusal changes nothing. A handover changes no boat's barges, and no other trip's loads, ordered departure or order. The trip is never mistaken for another. It keeps its booking and its ordered departure, or takes the new boat's ready time if that's later. It keeps as much cargo as her barges hold, trimmed level, and the rest goes ashore. It goes just ahead of the first of her trips that's ordered for later, or else last. | That the button hands over the selected trip as one step of Undo, and which boats can be chosen. That it stays selected, what "With that change" says, and the notice of cargo that goes ashore. |
| A change to a tow does only what was asked. | Loading and shifting move as much as they can, and no more than was asked. Every other barge keeps its load. Moving a departure and trimming leave the other tows' loads and departures alone. Adding or dropping a barge does so on all of the boat's trips, and leaves every other load and each departure alone. Editing the forecast changes only the readings that were edited. | That each control makes the right change. |
| Scrolling, zooming, or tapping the chart or blank paper never changes the plan. | Nothing. | Taps, strokes and pinches, lifted or interrupted, on each part of the drawings and on a slider. Taps around buttons, and that every button on the sheet is whole from 320 to 2,000 pixels wide. Touch is emulated, and no real phone was tried. That a pinch zooms, a drag on a zoomed page, and a touch that stops a scroll were only tried by hand. |
| A drag moves the tow that was taken hold of, and no other. | Given how far each tow is from a press, the selected one is taken exactly if it's no more than 2 pixels further than the nearest, and otherwise a nearest one is. | Measuring those distances, that a name takes its own tow, and that the drag then moves that tow alone, by mouse and by finger. |
| Depth is judged when a tow really reaches a shoal. | Each tow sails its whole route, at the pace for its load. Each leg starts when it left the last place, after any wait. A shoal counts as a grounding exactly if some barge needs more water than it has at that minute. That water follows the gauge, after the shoal's lag, and the gauge moves evenly between readings, rounded down by less than a tenth of a foot. | The depths and drafts that the page shows. |
| The river goes on falling when the forecast ends. | After the last reading, the gauge never rises and never reads below zero. If the last day fell, it keeps up that fall until zero, rounded down by less than a tenth of a foot. Otherwise it holds. | What the form and the orders say is assumed. |
| Locks and berths are first come, first served. | Two tows never hold one at once, none gets in ahead of one that came sooner, and a tie goes to the one listed first. A tow waits only where it stops, and goes in on the minute that another comes out. | Where a tow stops and for how long, against a model that ticks through every minute. |
| "Cleared to sail" means that nothing is wrong. | A plan has no remarks exactly if no tow grounds, waits for a berth, or is late to load or to deliver, and no cargo is ashore. Each such trouble has a remark, and they're in order of time. A remark's place and time are true, and so are its depths, its wait, its delay in loading or its tons ashore. | How long overdue a late delivery is said to be. That no remark is repeated, which tows it says are ahead, which of a booking's tows is named for its cargo ashore, and the wording. That the page shows the remarks, or else the clearance. |
| Undoing a change restores every tow that it delayed. | Undo straight after a change gives back the identical plan. Every time is worked out from the plan, so those come back too. Undo and Redo take each other back at any point in a history, and a new change leaves nothing to redo. | Long mixed runs of changes, Undo and Redo through the page, with the saved plan and every tow's line checked at each step. That a whole drag is one step, and the limit of 1,000. |
| The hatching shows when a shoal is closed. | The hatched times are exactly the minutes with too little water, up to the end of Sunday. Needing more water never shrinks them. | Drawing them for the selected tow, and the words under each shoal's name. |
| The heaviest load is the heaviest that clears. | The present departure always has an offer. Taking an offer gives the tow the tons and the ordered departure that it names, and she then casts off at the time that it gives, counting a late boat or a busy berth. It changes no other tow's loads or ordered departure, nor the forecast. The tow then clears every shoal, with all waiting counted. No heavier load of its own cargo and what's ashore would, however it was stowed in those barges. | That the Load button takes the chosen offer's plan, that the answer and her orders show the same time for casting off, which six-hourly departures are offered, and the reason given for each limit. |
| An offer warns of the groundings that it brings. | An offer warns of each tow that it would put aground at a shoal where that tow isn't aground now, and of no other. That includes the boat's own later trips. A remark counts as new exactly as the owner's first rule says. | That the answer shows the warning and marks the bar, and that it marks and counts the new remarks against the present sheet. |
| A captain is told of a tow aground ahead. | The cautions for a tow name each grounding of another tow at a shoal that this one reaches, loaded or empty, in that minute or later. They name no others. Each has its true shoal and time. They're in order of time, and a tie goes to the tow listed first. | That none is repeated, the wording, and that the orders show them after the tow's own cautions, without "Do not sail". |
| The captain's orders match the sheet. | Only the times and depths that they're written from, as above. | Every tow's stowage, itinerary and cautions, on generated plans, against a plain model. That Print asks to print once, and that the print styles show only the orders, and don't cut long ones off. That each order has the full width on a phone. |

Where the proofs stop:

- They cover the rules, and not the page. Its state, its saving, and all that it draws are only
  tested. The one exception is that asking to print calls the browser's own printing. No test sees
  the browser's print dialog or the paper, and none kills the browser.
- They take the made-up figures as given: each shoal's depth and lag, the miles between places, the
  loading tables and the half foot to spare. Those are only tested.
- They say nothing about a call that panics or never ends. The timetable is proved to end, but that
  it doesn't panic is only tested.
- Every time is worked out as if a tow that grounds sailed on without delay, and blocked nobody. So
  a tow may be said to clear while one ahead of it, or its own boat's earlier trip, is aground.
- A saved plan is checked at run time, as it's read. If its tons or barges don't add up, or it
  breaks a limit on bookings or trips, the page opens a fresh sheet and says so.

## Where the brief was silent

The form's foot has the rules for pace, stops and depth. Besides those:

- Departures are on the half hour, from when the boat is ready. Loading comes just before, and a
  busy berth holds the departure up.
- Of two tows that arrive in the same minute, the one that's listed first goes first.
- A delivery is missed if unloading ends after it's due, or if any cargo is left ashore. A wait at a
  lock is drawn, and is in the orders, but isn't a remark.
- Cargo shifts only within a booking. Dropping a barge renumbers those after it, and the From and To
  choices keep their numbers.
- The heaviest load uses the tow's present barges, and takes no cargo from another tow. It's only
  about that tow's depth, so the answer also lists the remarks that the whole sheet would then have.
- A trip may run past Sunday. The chart and its hatching end with the week.
- A blank load or reading is refused like any other figure. Shift says what it takes under its field,
  for as long as its amount can't be used.
- A tow's name moves left to clear the end of the week, a remark's number or another tow's name. If
  its row is full, a name or a number moves right, or to another row.
- A booking's name loses any stray spaces. In a sentence it's in lower case, unless it has a capital
  after its first letter. Cancelling a booking or removing a trip doesn't ask first, since Undo takes
  it back. A booking's slip closes if another tab changes that booking.
- A later trip may be ordered for any time from the boat's ready time, even ahead of the trip before
  it. The order of her trips stays, and she's late. Its "ready" time is the first that she could make.
- A "with no tow" remark is of the kind "Left ashore", and choosing it goes to the bookings.
- If the selected trip goes, its boat's first is selected. An idle boat has no hatching.
- If a trip is handed to a boat whose barges can't hold all of its cargo, they're filled, the rest
  goes ashore, and a notice says how much. Handing a trip over never takes on cargo from ashore.
- "Hand to" starts with no boat chosen, and goes back to that if the chosen one gets a third trip.
- The selected trip stays selected when Undo, Redo, Start over or another tab changes its boat.
- A press is measured to the middle of a line or a dot. Of two that are as near, and neither selected,
  it takes the one that's drawn on top. The tow that a mouse would take is shaded as it hovers.
- A scroll or a pinch from a tow's line doesn't select her, nor enter a figure that's half typed. A
  tap or a drag does leave the field, which enters it. A pen counts as a finger.
- Tabbing to a tow's line selects her. A booking's name may have characters that can't be seen.
- A shoal's "open all week" ends with Sunday, and a later trip's orders only tell of its own boat
  aground at a shoal that it reaches too.
- Choosing a tow by its line or by a remark doesn't slide the chart, and nor does moving a departure.

## The code

In site/src, the rules have no vars or views. From the bottom up, they're `river`, `water`,
`barges`, `voyage`, `traffic`, `fleet`, `bookings`, `tow`, `plan`, `passage`, `trips`, `remarks`,
`heaviest`, `offers`, `cautions`, `log` and `worksheet`. A trip is known by its place in the plan's
list, and from one plan to the next by its `Identity`, whichever boat has it. `fixed_week` is the
plan as it used to be saved. `reach` says which tow a press takes, and `stroke` whether it's a tap,
a drag or a scroll. `desk` has the state, `fingers` watches every touch, `typing` follows text that
isn't entered yet, `refusals` says what a field takes, and `app` puts the views together. Among the
tests, `samples` generates plans, `by_hand` is the plain model, and `sessions` has the long runs of
Undo.

The page uses Stet's look, icons, dialogs, tabs, toasts, notices, shortcuts, data tables and undo
history. It leaves out these parts:

- **zoomable,** since it pans by dragging, and here a drag moves a tow.
- **panes,** since they fill a box of fixed height, and the form is one sheet that scrolls.
- **data_table for the barges and a boat's trips,** which are forms of sliders, fields and buttons.
  The three tables use it.
- **tooltips,** since each figure is written on the sheet, so that it shows on a touch screen too.
- **combobox,** since "Hand to" has five boats and nothing to search, which suits a plain select.
- **sortable and menus,** since nothing is put in order by hand, and every choice is plain text.
