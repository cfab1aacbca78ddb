# Reviews

## 2027-01-08, at f2f549f

I built the page and drove it in Chromium, by mouse, keyboard and emulated touch. No real phone or
other browser was tried. There's one bug, and one blemish. I found none in the rules.

### What I tried

- 180 random plans of up to 18 trips, with 486 handovers, against a model that I wrote apart from
  the code. The remarks, the itineraries' times, the cautions, each heaviest-load bar's tons and
  "With that change" all agreed, and Undo and Redo gave back each plan exactly.
- Odd figures and names, in English, German and French browsers. Double clicks, a figure that's
  typed and left, and Undo in a field, a dialog and a drag. Start over, and getting the plan back.
- Two tabs, a killed browser, full storage and damaged saves. Nothing was lost without a notice.
- The largest sheet, with 112 remarks. Heaviest load took under 0.2 s, and orders with 67 cautions
  printed whole on three pages of a PDF.

### Bugs

1. **On a phone, scrolling the page can change a barge's load, and saves it.**
   - Input: a fresh sheet on a touch screen 390 by 800. Scroll to Egret's barges. Put a finger on
     the middle of barge 2's slider, away from its knob, and swipe straight up to go on to the
     remarks.
   - Right answer: the page scrolls, and the barge keeps its 1,480 t. She only scrolled, and the
     sliders lie in the middle of the screen, on the way to the remarks and the bookings.
   - What it did: the page scrolled about 360 pixels, and the barge fell to 940 t, with 540 t of corn
     ashore. There was no notice, the barges slid toward the top of the screen, and a reload kept it.
   - It can add cargo too. Choose Big Otter, and start the swipe nine tenths of the way along barge
     2's slider. It goes from 1,380 to 1,801 t, and she now grounds at three shoals.
   - Undo takes it back, if she notices before a reload. A bare slider in Chromium jumps in the same
     way, but here that changes the plan. An interrupted touch on a tow's line is taken back.
2. **Heaviest load goes blank if another tab moves the departure** (a blemish).
   - Input: open Egret's Heaviest load on a fresh sheet. In a second tab, move her to Friday.
   - Right answer: an answer for her present departure, which README.md says there always is.
   - What it did: it showed the bars and Close, with no answer and no Load button, until a bar was
     chosen.

### For the owner to decide

Each of these follows README.md, and could still mislead the dispatcher or a captain.

1. **Should a later trip's orders say that its own boat is aground on the trip before?** On a fresh
   sheet, set Dutchman's barge 4 to 320 t and barge 1 to 1,880 t, so that she grounds three times.
   Book 1,000 t from Marlow Landing to Harlan Elevator, due next Sunday, give it to her, and take its
   heaviest load. The answer says that Dutchman (2) "clears the whole trip", and its orders say to
   cast off Sat 01:00, with no caution at all, since it passes none of those shoals.
2. **Should a shoal read "open all week" when the selected tow grounds there?** Move Fair Dealer to
   Sun 18:00. Deacon Flats has no hatching and reads "open all week", and she grounds there next
   Mon 09:04. The remarks do say so.
3. **Should Heaviest load say when she'd really leave?** Hand Fair Dealer's trip to Egret. It answers
   "Leaving Fri 18:00, she clears the whole trip with 5,000 t", but she casts off Sun 19:16, and the
   tons are worked out for then. The "Boat late" remark is in the list below, and isn't marked new.
4. **Should a handover ask first when the cargo doesn't fit?** Big Otter's 8,220 t, handed to
   Dutchman, fills every barge, grounds her at all four shoals and puts 2,388 t ashore. There's a
   notice. Handing it back leaves that cargo ashore, so only Undo restores it.
5. **Should cancelling a booking ask first?** One press, beside Change, takes its trips and their
   loads too. Undo can't bring them back after a reload or any change in another tab.
6. **Should a name with an invisible character be refused?** "Corn" with a zero-width space after
   it, as pasted text may have, is booked beside "Corn" and looks the same. That space alone is taken
   as a name, and gives "5 t of  is still at Harlan Elevator".

## 2027-01-08, second review, at 9107a99

The code is the same as for the review above, so its findings stand. I drove the built page in
Chromium, by mouse, keyboard and emulated touch, and tried no real phone or other browser. There are
three more bugs, and four blemishes. All are in the page, and I found none in the rules.

### What I tried

- What can be seen and pressed on phones, tablets and short windows. Unsteady taps, pinching, and
  lines that run close together.
- 3,600 random clicks, keys, entries and drags, with Undo, Redo and Escape in the middle of them.
  Nothing panicked, and at 347 points the page agreed with a new tab opened on the saved plan.
- Plans saved by three earlier builds (c5a0ecc, 88bc571 and 2735714). Each opened with the same
  departures, forecast and remarks, and an old tab that was left open didn't erase the new one's work.
- Blocked storage, which gets a notice. Plain HTTP, and going Back after another tab had saved.
- Figures in eight locales, and names with punctuation, markup, Hebrew and Japanese.
- Dark mode, high contrast, printing the whole sheet, and orders on A5 or with notices showing.

### Bugs

1. **On a touch screen, a booking's Cancel button can't be seen, and a tap on the blank space beside
   the pencil cancels the booking.**
   - Input: a fresh sheet on a touch screen 390 by 800. Scroll to Bookings. Aim for Wheat's pencil,
     and land 20 pixels to the right of its middle, where nothing is drawn.
   - Right answer: each row shows a × beside its pencil, as it does with a mouse, since README.md
     says that bookings are cancelled in their table. A tap on blank paper deletes nothing.
   - What it did: no row has a ×. The tap cancelled Wheat, with Ada Mae's and Big Otter's trips and
     their 15,500 t of loads. There was no question and no notice, and after a reload there was
     nothing to undo. Any tap from 18 to 28 pixels right of the pencil's middle does it.
   - So she also has no visible way to cancel a booking, even when a full sheet tells her to "Cancel
     one to make room". The × is hidden at every touch width that I tried, from 390 to 1,400. With a
     mouse it shows, even at 390.
2. **Dragging the selected tow's line can move another tow.**
   - Input: a fresh sheet, 1,400 by 1,000, with a mouse. Egret is selected. Press on the very middle
     of her thick line just above Lock 1, at mile 62, and drag 110 pixels to the left. Fair Dealer's
     line is 6 pixels away there, with paper between them.
   - Right answer: Egret leaves a day sooner, Wed 22:00, as she does when dragged at Hogback Shoal.
     It's her line that was pressed, and README.md says that dragging it moves her departure.
   - What it did: Egret stayed at Thu 22:00, and Fair Dealer moved from Fri 18:00 to Fri 12:00.
   - On the opening sheet, two fifths of Egret's line takes hold of Fair Dealer, including Egret's
     own red dot at Deacon Flats. Likewise, select Ada Mae, order her for Tue 14:00, and drag her
     departure's dot: Big Otter moves. Undo takes it back.
3. **On a phone, tapping a tow to select it, or pinching to zoom, can move its departure, and saves
   it.**
   - Input: a fresh sheet on a touch screen 390 by 800. Tap Fair Dealer's dot, and let the finger
     slip 3 pixels to the right before it lifts. The page's buttons still take a slip of 6 as a tap.
   - Right answer: she's selected, and still leaves Fri 18:00. README.md says that a tow may be
     selected by its line.
   - What it did: she's ordered for Fri 19:00, or Fri 19:30 after 6 pixels, and a reload kept it. The
     line barely moves, and "With that change" is more than a screen below.
   - Or spread two fingers on the chart, with one starting on Egret's dot and going 48 pixels left.
     The page didn't zoom, and Egret moved from Thu 22:00 to Thu 09:30. Begun off the lines, the same
     pinch zooms and changes nothing.

### Blemishes

1. **In a short window, Heaviest load opens scrolled past its answer.** At 800 by 360, as on a phone
   held sideways, it shows only the remarks and the buttons. The title, the bars and the answer are
   above, out of sight. At 1,280 by 560 the title and the tops of the bars are.
2. **A depth is cut short late on Sunday.** Order Egret for Sat 11:00. At Deacon Flats the chart
   reads "−1", where she's 1.9 ft short. The remark is right.
3. **On a phone, Shift cargo hides which barge is chosen.** At 360 wide, choose Ada Mae, and shift
   from Big Otter 7 to Big Otter 3. Both choices read "Big …".
4. **In dark high contrast, the days' names can hardly be read,** being dark blue on black. Heaviest
   load's bars also lose the stripes that mark a late departure.

### For the owner to decide

1. **Should tabbing past a tow's line select it?** Tab to Ada Mae's line, and go on by Tab to her
   barges. Each line on the way is selected in turn, so the panel is Fair Dealer's on arrival, and
   Ada Mae has to be chosen again. Someone who doesn't notice would load the wrong tow.
