# Reviews

## 2027-01-09, at 45c03d2

Three bugs, none of them in early starts or in a proved rule. Each case was seen in Chromium. It
starts in your own shop at 9:00 AM on a Monday, with Al and Bo, and every cut is a 25 minute haircut.

### Bugs, worst first

**1. A half-typed time on the Shop tab is called invalid, but erases the saved one.**

- *Input:* Set Monday to close at 9:15 AM, so that a haircut has "No time today". Put the cursor on
  that field's hour, press Backspace once, and click elsewhere.
- *Right:* The shop still closes at 9:15. README.md says that a *blank* means no limit, and this isn't
  blank: the page itself rejects it. A closing time that's refused for being too early leaves the
  saved one alone, and so does the same Backspace in the Hours form.
- *Seen:* The field keeps its minutes, and the page says "Monday closes: Please enter a valid value."
  Yet Monday is saved with no closing time. A haircut now has "No wait", and Ann is taken for a cut
  that ends at 9:25. After a reload the field is empty, and Undo is gone.

**2. Once its time has passed, a booking whose barber has gone home can change to anyone and make
another appointment late.**

- *Input:* Book Pat with Bo at 9:05, and Kim with Al at 9:15. Press Arrived on Pat, and switch off
  Bo's "In today". At 9:06, edit Pat, choose Anyone, and save.
- *Right:* Kim stays at 9:15. README.md says that changing a late booking to anyone "makes no
  appointment or break later", and that one whose barber has gone home "still needs a gap … that
  delays no appointment". At 9:05 the same edit is refused: "That would run into Kim's appointment."
- *Seen:* The form says "Delays Kim by 16 min." and saves. Pat is suggested for Al at 9:06, and Kim
  is at 9:31. With a break for Al at 9:15 in place of Kim, the form offers to move that to 9:31.
- README.md also says that a change after the booked time only names whom it delays, so the owner may
  prefer to change the two rules above. On generated boards this never happened with the barber in.

**3. The wall says that nobody is waiting while someone is.** This one is small.

- *Input:* Add Ann, who wants Al. Switch off Al's "In today", and open the Waiting room.
- *Right:* It calls Ann to the desk, and doesn't say that nobody is waiting, since she's in Waiting.
- *Seen:* "Nobody is waiting. Come on in." and, under it, "Ann: please see us at the desk."

### For the owner to decide

These follow README.md, or it doesn't say, but each could hurt someone.

- **Should an appointment be held until the time that the board gives it?** Pat is booked with Bo at
  9:15, and Bo's start is changed to 10:00. The card and the wall say 10:00, but at 9:26 Pat has lost
  the appointment for not having arrived.
- **Should seating by hand name a break that it puts back?** Al has a break at 9:10, so Pat, who's
  early, rightly isn't suggested. But "Seat with…" says "Delays nobody." for Al, and the break then
  moves to 9:25.
- **Should "Back to waiting" warn?** Pat, booked at 9:30, sits down early, and Kim is then booked
  into 9:30. Sending Pat back to Waiting puts Kim at 9:55 without asking. Kim's card does say so.
- **Should switching off "In today" warn?** Pat takes anyone at 9:30 and is with Al, and Kim has Bo
  at 9:35. Switching Al off puts Kim at 9:55, and the Shop tab says nothing.
- **Should Arrived and Done be reversible without Undo?** Undo is lost at a reload, or at another
  window's change. A 3:00 PM booking that was marked Arrived by mistake then can't go back to Booked,
  and has the green button with "Pat is 6 h early". A card that's done by mistake has to be added again.
- **Should the wall call someone to a barber who finished long ago?** Al finishes at 9:05, and Ann
  wants him. At 9:30 the wall says "Now Ann with Al Take a seat", until "In today" is switched off.

### What was tried

- **On the page:** early starts with an edit, a second window, a break and a reload; double clicks
  on Arrived and Seat; keys while a form is open; the next morning; times just after midnight; emoji,
  markup, Arabic and repeated names; bad minutes; full storage; and a save that can't be read.
- **On the rules:** 800,000 generated boards with two to four barbers, half of them able to have
  hours. Those with no cut running over were followed minute by minute as the chairs suggest, half of
  them taking early starts, and no time ever got later. On 400,000 more, every card was renamed and
  every booking changed to anyone. Nothing panicked, and only bug 2 turned up. Before its time, such
  a booking can also put back a break, which the form names, as it does for any booking.
- **Size,** in the release build: with six barbers and 118 cards, moving the clock takes about 0.1 s,
  and so does a key in the booking form. That key takes up to 1.4 s while an appointment is stepped
  out past its time, or 0.4 s with 81 cards.
- **Not tried:** other browsers, touch, and a booking that's refused for needing two customers moved.
