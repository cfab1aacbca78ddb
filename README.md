# Falling River Voyage Planner

The planner is a barge dispatcher's time and distance sheet. The Sorrel River is dropping, and she
has six boats and a week of grain and gravel to move. More cargo makes a tow deeper and slower, so
the shoals close to it sooner and the queues at the locks change. The sheet lists whatever would go
wrong as numbered remarks, and she changes the plan until none is left. The river, the fleet and the
loading tables are made up.

## Starting it

It's a web page with no server, written in Stet. Run this, which needs Node 22.15 or later, and open
the address that it prints.

    stet run --watch

Stet's pages are experimental, and this one has only been tried in Chromium.

## An example: clearing the opening sheet

The chart has river miles down the side and days across the top, and each sloping line is a tow,
which is one trip of a boat with her barges. The panel beside it shows the selected tow. A fresh
sheet has Egret selected, and six remarks. Egret grounds at three shoals and waits for a berth,
Dutchman is late, and 500 t of wheat is left ashore. If your sheet has been changed, first press
**Start over** and **Yes, start over**, and choose **Egret** at the top of the panel.

1. Under Barges, press **+ Rake**. Egret gets a sixth barge, which is empty, and the sheet says
   "With that change: Egret finishes 40 min later."
2. Press **Heaviest load**. Each bar is a departure. Choose the fourth, which is Thursday noon. The
   answer is "Leaving Thu 12:00, she clears the whole trip with 7,400 t, trimmed to 7.8 ft. There’s
   no more corn to load."
3. Press **Load 7,400 t for Thu 12:00**. Egret's four remarks go, and two are left.
4. Choose **Ada Mae** at the top of the panel, and press **Heaviest load**. The answer is "Leaving
   Mon 10:00, she clears the whole trip with 7,780 t, trimmed to 9.1 ft. There’s no more wheat to
   load."
5. Press **Load 7,780 t for Mon 10:00**. The only remark left is "Dutchman is unloaded at Marlow
   Landing Fri 22:04, 4 h 4 min after she’s due."
6. Choose **Dutchman**, and beside Departs, change 18:00 to **06:00**. The remarks give way to
   "Cleared to sail", and the tally reads 40,400 t loaded, 0 t ashore and 40,400 t booked.

She can now press **Captain’s orders**, and then **Print**, for each tow.

## The rules

Each subject ends by saying what's proved, which holds for every plan, and what's only tested. The
figures for pace, stops and depth are printed at the foot of the page itself.

### Bookings

She adds, changes and cancels bookings in their table, below the remarks.

- Tons loaded plus tons ashore always equal tons booked, for each booking over all of its trips, and
  no more is ever loaded than is booked.
- She keeps up to 12 bookings. Each has a name of 1 to 20 characters, two different docks, 1 to
  50,000 whole tons, and a due time on the half hour, from Mon 00:00 to next Sun 23:30. No two have
  the same name, whatever its capitals. Anything else is refused with the reason, as is booking
  fewer tons than are loaded, and a refusal changes nothing.
- A name loses any stray spaces, but it may have characters that can't be seen. In a sentence it's
  in lower case, unless it has a capital after its first letter.
- A new booking is all ashore. Saving a booking leaves the other bookings, and every load and
  ordered departure, alone, so its trips follow a change of docks with their loads.
- Every trip has a booking. Cancelling a booking takes its own trips with it, and no others. It
  doesn't ask first, since Undo takes it back.
- A booking's slip closes if another tab changes that booking.

It's proved that the tons add up, whatever is added, changed or removed, and that no plan has too
many bookings, two of one name or a trip without one. What saving and cancelling do to the trips and
to the other bookings is proved too. A booking that's properly filled in is proved to be refused
exactly if it's a thirteenth, its name is taken or it has too few tons. Which entries count as
properly filled in, how names are written and which count as the same, the reasons for a refusal,
the slip and the tally that the page shows are only tested.

### Boats and their trips

She chooses a boat in the panel to see her trips, to add one for any booking, or to remove one.

- A boat makes up to three trips, in order, or none. Each is a tow under all of the rules, and later
  ones are named "Ada Mae (2)" and "Ada Mae (3)".
- A new trip is empty, and comes last. It's ordered for the first half hour by which the boat could
  be there and loaded, given a free berth, but for Sun 23:30 at the latest. A first trip is ordered
  for the boat's ready time.
- Any trip may be removed, which puts its cargo ashore. That doesn't ask first either. Adding or
  removing a trip leaves the others' loads and ordered departures alone.
- A departure is on the half hour, from when the boat is ready, and moving it changes no other tow's
  loads or ordered departure. A later trip may be ordered even ahead of the trip before it, but the
  order of her trips stays, and she's late. Its "ready" time is the first that she could make.
- A boat is never in two places, so no trip starts loading until her earlier ones are unloaded. She
  starts the week where her first trip loads. The minute that she's unloaded, she runs empty to her
  next trip's dock, at the pace for 0 t and the empty draft, and takes her turn at each lock. That
  run belongs to the later trip.

The limit of three, what adding, removing and moving a trip change, the empty run, and that a boat
is never in two places are proved. It's only tested that a boat with fewer than three trips can
always take another, whether new or handed over, and that she starts where her first trip loads. The
departure that a new trip is given and the names of later trips are only tested too.

### Handing a trip over

She chooses another boat beside "Hand to", under the trip's departure, and presses Hand over.

- A trip can't go to its own boat or to one that has three, and a refusal changes nothing. "Hand to"
  starts with no boat chosen, and goes back to that if the chosen one gets a third trip.
- The trip keeps its booking. It keeps its ordered departure too, or takes the new boat's ready time
  if that's later.
- It goes just ahead of the first of her trips that's ordered for later, or else last, even if that
  makes a tow late or puts one aground.
- Its cargo moves into her barges, trimmed level. If they can't hold it all, they're filled, the
  rest goes ashore, and a notice says how much. No cargo is ever taken on from ashore.
- No boat's barges change, and nor do any other trip's loads, ordered departure or order.
- It's still the same trip, and is never mistaken for another. So it stays selected, and "With that
  change" covers it. One Undo gives it back, in its old place and stowed as it was.

All that a handover does to the plan is proved. That the button hands over the selected trip as one
step of Undo, which boats can be chosen, the selection, "With that change" and the notice are only
tested.

### Barges and cargo

In the panel she loads, adds and drops barges, shifts cargo between them, or trims them level.

- A boat keeps the same barges all week, even when she's idle. They count once against those that
  the company owns, and the boats never have more than that.
- Adding or dropping a barge does so on all of the boat's trips, and each dropped load goes back to
  its own booking. Every other load, and each departure, is left alone.
- Loading and shifting move as much as they can, and no more than was asked, and every other barge
  keeps its load. Trimming leaves the other tows' loads and departures alone.
- Cargo shifts between any trips of one booking, and never to another booking. Dropping a barge
  renumbers those after it, and Shift's From and To choices keep their numbers.

What these changes do to the plan is proved. That each control makes the right change is only
tested.

### Locks, berths and times

- Each tow sails its whole route at the pace for its load, and each leg starts when it left the last
  place, after any wait. A trip may run past Sunday, and times past next Sunday read "week 3 Mon
  04:00", and so on.
- Loading comes just before the departure, so a busy berth holds the departure up. A boat joins the
  berth's queue when loading should start, or when she gets there if that's later. She queues afresh
  even where she has just unloaded.
- Locks and berths are first come, first served, and two tows never hold one at once. A tow waits
  only where it stops, and goes in on the minute that another comes out.
- Of two tows that arrive in the same minute, the one that's listed first goes first. They're listed
  by boat, and then by trip.
- A seventh barge takes a tow through each lock in two parts.
- Every time is worked out as if a tow that grounds sailed on without delay, and blocked nobody. So
  a tow may be said to clear while one ahead of it, or its own boat's earlier trip, is aground.

The pace, the times of arrival and the rules of the queues are proved. Where a tow stops and for how
long are only tested, against a model that ticks through every minute.

### The water

She drags or types the gauge readings to change the forecast.

- Depth is judged when a tow really reaches a shoal. It's a grounding exactly if some barge needs
  more water than the shoal has in that minute.
- A shoal's water follows the gauge, after the shoal's lag. The gauge moves evenly between readings,
  and is rounded down by less than a tenth of a foot.
- The river goes on falling when the forecast ends. If the last reading is below Sunday's, the gauge
  falls by that much a day, evenly and rounded down in the same way, until it reads zero. Otherwise
  it holds at the last reading, so a rise is never carried on.
- Editing the forecast changes only the readings that were edited.
- The hatching shows exactly the minutes when a shoal is too shallow for the selected tow's deepest
  barge, and needing more water never shrinks it. The chart, its hatching and a shoal's "open all
  week" all end with Sunday. An idle boat has no hatching.

These rules are proved of the figures that are worked out. The depths and drafts that the page
shows, the drawing of the hatching for the selected tow, the words under each shoal's name, and what
the page and the orders say is assumed after the forecast are only tested.

### Remarks

- There's a remark for each grounding, each wait for a berth, each boat that's late to load, each
  delivery that's unloaded after it's due, and each booking with cargo ashore. They're in order of
  time, and the sheet says "Cleared to sail" exactly if there are none.
- A wait at a lock is drawn, and is in the orders, but it isn't a remark.
- A boat that gets to her dock after loading should start has a "Boat late" remark at her arrival,
  and any wait for the berth counts from then.
- A booking without trips has a "with no tow" remark at its due time. It's of the kind "Left
  ashore", and choosing it goes to the bookings.

It's proved that each such trouble has a remark, that they're in order, and that there are none
exactly if nothing is wrong. Each remark's place and time are proved true, and so are its depths,
its wait, its delay in loading or its tons ashore. How long overdue a delivery is said to be, that
no remark is repeated, which tows are said to be ahead, which tow is named for cargo ashore, and the
wording are only tested. So is the page's showing the remarks, or else the clearance.

### Heaviest load

- It always answers for the present departure. It also answers for every six hours, but leaves out
  the departures that the boat couldn't be there and loaded for.
- The load that it offers clears every shoal, with all waiting counted. It uses the tow's present
  barges, and only its own cargo and what's ashore. No heavier load of those would clear, however it
  was stowed.
- Taking an offer gives the tow the tons and the ordered departure that it names. It changes no
  other tow's loads or ordered departure, nor the forecast.
- If a late boat or a busy berth would hold that load up, the answer says both when she's ordered
  for and when she'd cast off.
- The load is only about that tow's depth, so the answer also lists the remarks that the whole sheet
  would then have, and marks and counts the new ones. A remark is new if the present sheet has none
  of the same kind for the same tow and place, or, for cargo ashore, for the same booking. Other
  times or figures don't make it new.
- The answer warns, by tow and shoal, of each new grounding and of no other. That includes the
  boat's own later trips. That departure's bar is marked too, and the load may still be taken.

It's proved that the present departure has an offer, that each offer is the heaviest that clears,
and that taking it does just what it says, down to the time of casting off. Which groundings it
warns of, and what counts as a new remark, are proved too. Which six-hourly departures are offered,
the reason given for each limit, and that the Load button takes the chosen offer are only tested. So
are the warning, the marks and the count on the page, and that the answer and her orders show the
same time for casting off.

### Captain's orders

- The orders print one tow's stowage, itinerary and cautions, and long ones run on to further pages.
- They have a caution for each grounding of another tow at a shoal that this one reaches, loaded or
  empty, in the same minute or later, whichever way either is bound. Any other tow's grounding is
  left out, even if that tow is the same boat's earlier trip.
- Those cautions follow the tow's own, in order of time, and a tie goes to the tow that's listed
  first. They change no times, add no remarks, and don't bring on "Do not sail".

Which groundings a captain is told of, their shoals and times, and their order are proved. All that
the orders show is only tested, on generated plans against a plain model, and that includes the
wording and that no caution is repeated. Tests also check that Print asks to print once, that the
print styles show only the orders and cut nothing off, and that each order has the full width on a
phone.

### The chart, and selecting a tow

She selects a tow in its boat's list, or by pressing its line or tabbing to it. She drags its line,
or uses the arrow keys, to move its departure.

- A press within reach of several tows takes the one whose line or dot is nearest, measured to its
  middle. It takes the selected tow if hers is no more than 2 pixels further. Of two others that are
  as near, it takes the one that's drawn on top. A name takes its own tow.
- The tow that a mouse would take is shaded as it hovers, and a drag moves that tow and no other.
- The selected trip stays selected when Undo, Redo, Start over or another tab changes its boat. If
  it goes, its boat's first trip is selected.
- An empty run is dashed. Dotted lines show where each tow was before the latest change, and "With
  that change" covers every trip that's there both before and after.
- A tow's name is whole at any departure. It moves left to clear the end of the week, a remark's
  number or another name. If its row is full, a name or a number moves right, or to another row.
- On a narrow screen, the chart slides sideways to a tow's departure as the sheet opens and when the
  tow is chosen in the panel, and the names of places stay in view. Choosing a tow by its line or by
  a remark doesn't slide the chart, and nor does moving a departure.

Given how far each tow is from a press, it's proved that the selected one is taken exactly if it's
within those 2 pixels, and otherwise a nearest one. Measuring the distances, and all the rest, is
only tested.

### Touch

Scrolling, zooming, or tapping the chart or blank paper never changes the plan, Undo or Redo. Nor
does a touch that stops the page scrolling. A pen counts as a finger.

- A finger that stays within 8 pixels of where it landed is a tap. On a tow, a tap only selects her.
- From a tow's line, a finger that sets off more sideways than up or down drags it, and any other
  scrolls the page. From a reading, it drags the reading whichever way it goes. Once begun, a drag
  follows the finger from where it landed, so a single half hour or tenth can still be had.
- A tap on a barge's slider, or a sideways drag, sets its load.
- A second finger, or an interruption, takes back any drag. A pinch begun on a line zooms as it does
  elsewhere.
- A scroll or a pinch from a tow's line doesn't select her, nor enter a figure that's half typed. A
  tap or a drag does leave the field, which enters it.
- A tap on the paper beside a button doesn't press it, however near it is. Every button is whole at
  every width, by touch as by mouse, including each booking's pencil and ×.

None of this is proved. Taps, drags and pinches are tested, lifted or interrupted, on each part of
the drawings and on a slider. So are taps around buttons, and widths from 320 to 2,000 pixels. Touch
is emulated, and no real phone or pen was tried. That a pinch zooms, a drag on a zoomed page, and a
touch that stops a scroll were only tried by hand.

### Typing figures

- A figure that's refused, even a blank one, says what its field takes: whole tons, or feet from 0
  to 8 in tenths. Shift says so under its field, for as long as its amount can't be used.
- In a field, Ctrl+Z takes back the typing until that's entered, and then undoes as it does anywhere
  else. A reload may drop a figure that hasn't been entered.

This is only tested.

### Undo and saving

- Undo straight after a change gives back the identical plan. Every time is worked out from the
  plan, so that restores every tow that the change delayed. Undo and Redo take each other back at
  any point, and a new change leaves nothing to redo.
- A whole drag is one step. Undo goes back up to 1,000 changes, but not past a reload or a change in
  another tab.
- Start over asks first. Declining, or Escape, changes nothing, and agreeing is one step of Undo.
- The plan is saved in the browser, where it outlasts a crash, and is shared by its tabs.
- A saved plan is checked as it's read. If its tons or barges don't add up, or it breaks a limit on
  bookings or trips, the page opens a fresh sheet and says so.
- A plan that an earlier version saved still opens, with the same answers. Going back doesn't always
  work: the page from before she had bookings of her own can't read today's plans, and the one from
  before handovers may refuse a plan that has had one.

The first of these rules is proved. The rest are only tested, partly by long mixed runs of changes,
Undo and Redo through the page, which check the saved plan and every tow's line at each step. No
test kills the browser.

## Where the proofs stop

- They cover the rules, and not the page. Its state, its saving and all that it draws are only
  tested. The one exception is that asking to print calls the browser's own printing. No test sees
  the browser's print dialog or the paper.
- They take the made-up figures as given: each shoal's depth and lag, the miles between places, the
  loading tables and the half foot to spare. Those are only tested.
- They say nothing about a call that panics or never ends. The timetable is proved to end, but that
  it doesn't panic is only tested.

## Known blemishes

- Heaviest load shows no answer if another tab moves the departure while it's open, until a bar is
  chosen. In a short window, such as 800 by 360, it opens scrolled past its answer.
- Late on Sunday, the chart's edge can cut a depth short, so that "−1.9 ft" reads "−1".
- On a phone, Shift cargo can hide which barge is chosen, as when both choices read "Big …".
- In dark high contrast, the days' names can hardly be read, and Heaviest load's bars lose the
  stripes that mark a late departure.

## The code

    stet test     # runs the tests, some of them in Chromium
    stet prove    # proves the claims

It's all in site/src. The rules have no vars or views, and each of these builds on those above it.

| Files | What they hold |
|-|-|
| `units`, `river`, `water`, `barges`, `fleet` | They have the made-up figures, the depth of each shoal and the draft of each barge. |
| `voyage`, `traffic` | They work out one tow's times, and then everyone's, with the queues. |
| `bookings`, `tow`, `opening_week` | They say what a booking and a trip are, and which ones the week opens with. |
| `old_save` | This is the plan as it was first saved. It relies on the opening bookings, so read the warning on those before you change them. |
| `plan`, and its parts in `plan/` | This is all that she decides, and each change to it. A trip is known by its place in the plan's list, and from one plan to the next by its `Identity`. |
| `passage`, `trips`, `remarks` | They sail a plan, and say when a later trip could leave and what's wrong. |
| `heaviest`, `offers`, `cautions`, `itinerary` | They work out Heaviest load and the captain's orders. |
| `worksheet` | This is a plan with its history, for Undo. |

The page's state is in five files. `desk` has the plan that's on the sheet, and every change goes
through it. `saving` keeps that plan in the browser, `selection` has the selected boat and trip, and
`typing` follows text that isn't entered yet. `gestures` follows a mouse or a finger from landing to
lifting, and its `Drawing` and `Slider` tell the views only of taps and drags. It asks `stroke`
whether a press is a tap, a drag or a scroll.

`app` puts the views together. For the drawings, `scale` says where things fall, `patches` keeps
names and numbers apart, and `reach` says which tow a press takes.

Most files have their tests beside them. The tests share the steps and questions in `helpers`, the
presses, drags and named points in `pointing`, and the generated plans in `samples`. `touch` has the
tests of what a finger does, and `sessions` has the long runs of Undo. `by_hand` is a plain model.
Like every spec function and every model inside a test, it's kept apart from the code that it
checks, however alike they look.

The page uses Stet's look, icons, dialogs, tabs, toasts, notices, shortcuts, data tables and undo
history. It leaves out these parts:

- It doesn't use **zoomable,** which pans by dragging, since here a drag moves a tow.
- It doesn't use **panes,** which fill a box of fixed height, since the form is one sheet that
  scrolls.
- The three tables use **data_table,** but the barges and a boat's trips don't, since they're forms
  of sliders, fields and buttons.
- It has no **tooltips,** since each figure is written on the sheet, where a touch screen shows it
  too.
- It has no **combobox,** since "Hand to" has five boats and nothing to search.
- It has no **sortable** or **menus,** since nothing is put in order by hand, and every choice is
  plain text.
