# Reviews

Bugs 1, 3, 4, 5 and 7 below have been fixed, and an appointment is now shown its hold. The owner has
settled bugs 2 and 6, and the other questions, as the board works. README.md says what holds today.

## 2027-01-09, at 45c03d2

Three bugs, none of them in early starts or in a proved rule. Each case was seen in Chromium. It
starts in your own shop at 9:00 AM on a Monday, with Al and Bo, and every cut is a 25 minute haircut.

### Bugs, worst first

**1. A half-typed time on the Shop tab is called invalid, but erases the saved one.**

- *Input:* Set Monday to close at 9:15 AM, so that a haircut has "No time today". Put the cursor on
  that field's hour, press Backspace once, and click elsewhere.
- *Right:* The shop still closes at 9:15. README.md says that a *blank* means no limit, and this isn't
  blank: the page itself rejects it. A closing time that's refused for being too early leaves the
  saved one alone, and so does the same Backspace in the Hours form.
- *Seen:* The field keeps its minutes, and the page says "Monday closes: Please enter a valid value."
  Yet Monday is saved with no closing time. A haircut now has "No wait", and Ann is taken for a cut
  that ends at 9:25. After a reload the field is empty, and Undo is gone.

**2. Once its time has passed, a booking whose barber has gone home can change to anyone and make
another appointment late.**

- *Input:* Book Pat with Bo at 9:05, and Kim with Al at 9:15. Press Arrived on Pat, and switch off
  Bo's "In today". At 9:06, edit Pat, choose Anyone, and save.
- *Right:* Kim stays at 9:15. README.md says that changing a late booking to anyone "makes no
  appointment or break later", and that one whose barber has gone home "still needs a gap … that
  delays no appointment". At 9:05 the same edit is refused: "That would run into Kim's appointment."
- *Seen:* The form says "Delays Kim by 16 min." and saves. Pat is suggested for Al at 9:06, and Kim
  is at 9:31. With a break for Al at 9:15 in place of Kim, the form offers to move that to 9:31.
- README.md also says that a change after the booked time only names whom it delays, so the owner may
  prefer to change the two rules above. On generated boards this never happened with the barber in.

**3. The wall says that nobody is waiting while someone is.** This one is small.

- *Input:* Add Ann, who wants Al. Switch off Al's "In today", and open the Waiting room.
- *Right:* It calls Ann to the desk, and doesn't say that nobody is waiting, since she's in Waiting.
- *Seen:* "Nobody is waiting. Come on in." and, under it, "Ann: please see us at the desk."

### For the owner to decide

These follow README.md, or it doesn't say, but each could hurt someone.

- **Should an appointment be held until the time that the board gives it?** Pat is booked with Bo at
  9:15, and Bo's start is changed to 10:00. The card and the wall say 10:00, but at 9:26 Pat has lost
  the appointment for not having arrived.
- **Should seating by hand name a break that it puts back?** Al has a break at 9:10, so Pat, who's
  early, rightly isn't suggested. But "Seat with…" says "Delays nobody." for Al, and the break then
  moves to 9:25.
- **Should "Back to waiting" warn?** Pat, booked at 9:30, sits down early, and Kim is then booked
  into 9:30. Sending Pat back to Waiting puts Kim at 9:55 without asking. Kim's card does say so.
- **Should switching off "In today" warn?** Pat takes anyone at 9:30 and is with Al, and Kim has Bo
  at 9:35. Switching Al off puts Kim at 9:55, and the Shop tab says nothing.
- **Should Arrived and Done be reversible without Undo?** Undo is lost at a reload, or at another
  window's change. A 3:00 PM booking that was marked Arrived by mistake then can't go back to Booked,
  and has the green button with "Pat is 6 h early". A card that's done by mistake has to be added again.
- **Should the wall call someone to a barber who finished long ago?** Al finishes at 9:05, and Ann
  wants him. At 9:30 the wall says "Now Ann with Al Take a seat", until "In today" is switched off.

### What was tried

- **On the page:** early starts with an edit, a second window, a break and a reload; double clicks
  on Arrived and Seat; keys while a form is open; the next morning; times just after midnight; emoji,
  markup, Arabic and repeated names; bad minutes; full storage; and a save that can't be read.
- **On the rules:** 800,000 generated boards with two to four barbers, half of them able to have
  hours. Those with no cut running over were followed minute by minute as the chairs suggest, half of
  them taking early starts, and no time ever got later. On 400,000 more, every card was renamed and
  every booking changed to anyone. Nothing panicked, and only bug 2 turned up. Before its time, such
  a booking can also put back a break, which the form names, as it does for any booking.
- **Size,** in the release build: with six barbers and 118 cards, moving the clock takes about 0.1 s,
  and so does a key in the booking form. That key takes up to 1.4 s while an appointment is stepped
  out past its time, or 0.4 s with 81 cards.
- **Not tried:** other browsers, touch, and a booking that's refused for needing two customers moved.

## 2027-01-09, at fc10f5c

A second review of the same code, which looked where the first didn't. Four more bugs, numbered on
from those above. None is in a proved rule: the first is rare, and the rest are small. Each case was
seen in Chromium, and starts as those above do.

### Bugs, worst first

**4. The green "Start break" button can make customers later, without warning.**

- *Input:* Book Pat with anyone at 9:00, and Kim with Al at 9:25, and press Arrived on both. Under
  Hours, start Al at 10:00. Plan a break for Al at 9:30. At 9:30 add Ann, who wants Bo. The chairs now
  suggest "Start break" and "Seat Ann". Press "Start break".
- *Right:* Ann still sits down at 9:30. The break starts in the minute that it was planned for, and
  README.md says that a green button is a suggestion, and that any suggestion "costs nobody anything".
  It also says that Pat stays with Al "until whoever was fitted in is done".
- *Seen:* Bo's chair changes to "Seat Pat". Ann has just been told that she can sit down now, and is
  at 9:55, "25 min later than quoted". It can delay an appointment too: leave Ann out and book Lee
  with anyone at 9:50, after Kim, and the button moves Lee to 9:55.
- It happened on 46 of 4.8 million generated boards, and each of those had hours set.

**5. The Step out form doesn't follow another window, so saving it takes back an agreed time.**

- *Input:* Add Ann, and step her out until 9:10. Open "Agree on a new time…" for her, and leave the
  field alone. In a second window, agree on 9:45. In the first, press "Hold their place".
- *Right:* She's held until 9:45. README.md says that "an open form follows another window's changes
  to the fields that you've left alone", as the Edit and Hours forms do.
- *Seen:* The field stays at 9:10, and the form doesn't mention 9:45. It saves 9:10, and at 9:11 Ann
  has lost her place.

**6. A walk-in can be edited to run past a finish without the form saying so.**

- *Input:* Book Pat with Al at 11:00. Under Hours, finish Al at 9:20. Add Ann for a beard trim with
  Al, and then edit her card to a haircut.
- *Right:* The form says that she'd run past Al's finish. README.md says that a walk-in "can be edited
  to run past a finish, and the form says so first".
- *Seen:* It only says "They'd sit down at 9:00 AM with Al." Once it's saved, her card says "Ends 5
  min after Al finishes". With Pat off the board, the form does warn.

**7. A break can be planned for a barber who has gone home.**

- *Input:* Open the Break form, which starts on Al. In a second window, switch off Al's "In today".
  In the first, press "Plan the break".
- *Right:* It's refused, or asks for a barber. A barber who's out has no breaks, and the form now
  lists only Bo.
- *Seen:* It says "It would run from 9:00 AM to 9:15 AM. Delays nobody.", and saves a break for Al.
  When he's switched back on at 11:00, his chair reads "Break is due".

### For the owner to decide

These follow README.md, or it doesn't say, but each could hurt someone.

- **Should someone who takes anyone make way for a walk-in who wants their barber?** Pat and Kim are
  booked with anyone at 9:30 and 10:00, and both get Al. At 9:10 both chairs are empty and Bo has
  nothing all day, yet a walk-in who wants Al is quoted 1 h 15 min. Likewise Ann, who takes anyone, is
  suggested for Al, so Ben, who wants Al, waits 25 minutes beside Bo's empty chair.
- **Should a break hold an appointment to its barber?** In bug 4, planning the break moves Pat from
  9:00 with Bo to 10:00 with Al, though Bo is free. The form names the delay, and it's README.md's
  exception for hours, but the break is over before Al even starts.
- **Should coming back early delay another appointment?** Pat, booked with Al at 9:30, steps out
  until 10:30, and Kim is then booked with Al at 9:35. Pressing Back on Pat at 9:30 puts Kim at 9:55.
- **Should one late Done change a barber's pace so much?** Al's first haircut is marked Done after
  70 minutes, and his haircuts are then planned at 48. Once Undo is gone, a time can't be removed.
- **Should a crash lose the latest cards?** Chromium was killed 10 and 20 seconds after two walk-ins
  were added. It reopened without either, and with no notice. README.md gives this as a limit, but
  `stet doc PAGES.saving` describes storage that outlasts a crash.
- **Should no-shows crowd out the wall's call to the desk?** With four missed appointments still on
  the board, it reads "A1, A2, A3, and 2 others: please see us at the desk." Ann, who's in the shop
  and whose barber has gone home, isn't named anywhere on it.
- **Should yesterday's no-show be bookable for the same time today?** At 9:00 on Tuesday, Monday's
  3:00 PM booking reads "Held until 3:10 PM". Editing it to 3:30 books it for today. Entering 3:00
  says "They've lost their place" and leaves it on Monday, so "Start a new day" clears it.
- **Should a closing time of 12:00 AM mean midnight?** With no opening time it's accepted, and every
  service then has "No time today" from the morning on.
- **Should a booking be able to swap two customers?** Book Pat with anyone at 9:30, who gets Al, and
  then Kim with anyone at 9:10, who gets Bo. Al at 9:40 "Doesn't fit", though it would if they swapped.

### What was tried

- **On the page:** dragging by mouse, keys and a simulated finger, and by mouse while the clock or
  another window changes the board; double taps on Done, and double clicks on Remove; shortcut keys in
  menus and time fields, and Ctrl+Z in a field; typing while the sample plays; Undo after a change
  that the window missed; three time zones with other languages; a phone; dark mode; and a 1600 by
  800 wall with 25 services and 30 cards.
- **On the rules:** 4.8 million boards with two or three barbers, each reached by random moves that
  include overruns, seating by hand, late returns, edits, and changes to hours and to who's in. On
  each, every green button, offer and Arrived was tried. Nothing panicked, every offer gave its slot
  and delayed no appointment or break, and stepping out always held the place. Only bug 4 turned up.
- **Size,** in the development build: with hours set and one barber's start put back by three hours,
  a change in the booking form takes 0.2 s with six barbers and 113 cards, and 0.7 s with ten and 175.
- **Not tried:** other browsers, a real touch screen, and a screen reader.
