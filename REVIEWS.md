# Reviews

## 2027-01-08, at f2f549f

I built the page and drove it in Chromium, by mouse, keyboard and emulated touch. No real phone or
other browser was tried. There's one bug, and one blemish. I found none in the rules.

### What I tried

- 180 random plans of up to 18 trips, with 486 handovers, against a model that I wrote apart from
  the code. The remarks, the itineraries' times, the cautions, each heaviest-load bar's tons and
  "With that change" all agreed, and Undo and Redo gave back each plan exactly.
- Odd figures and names, in English, German and French browsers. Double clicks, a figure that's
  typed and left, and Undo in a field, a dialog and a drag. Start over, and getting the plan back.
- Two tabs, a killed browser, full storage and damaged saves. Nothing was lost without a notice.
- The largest sheet, with 112 remarks. Heaviest load took under 0.2 s, and orders with 67 cautions
  printed whole on three pages of a PDF.

### Bugs

1. **On a phone, scrolling the page can change a barge's load, and saves it.**
   - Input: a fresh sheet on a touch screen 390 by 800. Scroll to Egret's barges. Put a finger on
     the middle of barge 2's slider, away from its knob, and swipe straight up to go on to the
     remarks.
   - Right answer: the page scrolls, and the barge keeps its 1,480 t. She only scrolled, and the
     sliders lie in the middle of the screen, on the way to the remarks and the bookings.
   - What it did: the page scrolled about 360 pixels, and the barge fell to 940 t, with 540 t of corn
     ashore. There was no notice, the barges slid toward the top of the screen, and a reload kept it.
   - It can add cargo too. Choose Big Otter, and start the swipe nine tenths of the way along barge
     2's slider. It goes from 1,380 to 1,801 t, and she now grounds at three shoals.
   - Undo takes it back, if she notices before a reload. A bare slider in Chromium jumps in the same
     way, but here that changes the plan. An interrupted touch on a tow's line is taken back.
2. **Heaviest load goes blank if another tab moves the departure** (a blemish).
   - Input: open Egret's Heaviest load on a fresh sheet. In a second tab, move her to Friday.
   - Right answer: an answer for her present departure, which README.md says there always is.
   - What it did: it showed the bars and Close, with no answer and no Load button, until a bar was
     chosen.

### For the owner to decide

Each of these follows README.md, and could still mislead the dispatcher or a captain.

1. **Should a later trip's orders say that its own boat is aground on the trip before?** On a fresh
   sheet, set Dutchman's barge 4 to 320 t and barge 1 to 1,880 t, so that she grounds three times.
   Book 1,000 t from Marlow Landing to Harlan Elevator, due next Sunday, give it to her, and take its
   heaviest load. The answer says that Dutchman (2) "clears the whole trip", and its orders say to
   cast off Sat 01:00, with no caution at all, since it passes none of those shoals.
2. **Should a shoal read "open all week" when the selected tow grounds there?** Move Fair Dealer to
   Sun 18:00. Deacon Flats has no hatching and reads "open all week", and she grounds there next
   Mon 09:04. The remarks do say so.
3. **Should Heaviest load say when she'd really leave?** Hand Fair Dealer's trip to Egret. It answers
   "Leaving Fri 18:00, she clears the whole trip with 5,000 t", but she casts off Sun 19:16, and the
   tons are worked out for then. The "Boat late" remark is in the list below, and isn't marked new.
4. **Should a handover ask first when the cargo doesn't fit?** Big Otter's 8,220 t, handed to
   Dutchman, fills every barge, grounds her at all four shoals and puts 2,388 t ashore. There's a
   notice. Handing it back leaves that cargo ashore, so only Undo restores it.
5. **Should cancelling a booking ask first?** One press, beside Change, takes its trips and their
   loads too. Undo can't bring them back after a reload or any change in another tab.
6. **Should a name with an invisible character be refused?** "Corn" with a zero-width space after
   it, as pasted text may have, is booked beside "Corn" and looks the same. That space alone is taken
   as a name, and gives "5 t of  is still at Harlan Elevator".
