# Who's Next

Who's Next is a walk-in board for a barbershop. It answers "How long will it be?" when some
customers want one barber, some take anyone and others have appointments. It learns each barber's
pace, plays the queue forward, and gives every customer a time to be back. It runs in the browser,
with no server.

## Run it and quote a walk-in

You need Stet, whose pages are experimental, and Node 22.15 or later.

    stet run --watch    # serves the page at http://127.0.0.1:8080
    stet prove          # proves the claims
    stet test           # runs the tests, some of them in Chromium
    stet release        # writes the site to site/dist

The page opens on a sample Saturday at 10:40 AM, whose clock you can move or play. If you've changed
anything, press **Start over**.

1. Look under "How long will it be?", which says "Haircut 50 min".
2. Press **Add walk-in**, and type the name Ann. The form quotes 50 min for Anyone, and 1 h 50 min
   for Marco.
3. Choose **Marco**. The form says "They'd sit down at 12:30 PM with Marco. Taking anyone would be
   1 h sooner."
4. Press **Add to the board**. The page says "Ann: about 1 h 50 min. Be back by 12:30 PM."
5. On Ann's card, press **Take anyone: 1 h sooner, with Dee**. The card now reads "Dee at 11:30 AM"
   and "Be back by 11:30 AM".

From there, drag a card through Waiting, Stepped out, In the chair and Done, or use its buttons. A
green button is the board's suggestion, and `?` shows the keys. The **Waiting room** tab has the
same times in large type, for a second window on the wall. The **Shop** tab has the barbers,
services, hours and pace. Press **Use it for my shop** to start with your own barbers and the real
clock.

## Limits

- The shop is saved in this browser alone, with no export. Clearing the browser's data loses it, and
  a browser that's killed can lose its last minute of saves.
- Only Undo takes back Done, and Undo is forgotten at a reload or when another window changes the
  board. A card that was done by mistake then has to be added again, at the end of the line, and a
  cut that was timed wrongly can't be taken out of the barber's pace.
- "Back", "Back to waiting", "End break" and "In today" can delay others without warning.
- Seating by hand doesn't name a break that it puts back.
- An appointment is only held for ten minutes, even if its barber is later than that.
- A booking that would need two or more customers moved may be refused.
- Someone who's early is only suggested for the barber they're planned with, even if they take
  anyone and another chair is free. You can still seat them there by hand.
- The board can't tell that a barber has left until you switch off "In today".
- No-shows can crowd a waiting customer out of the wall's call to the desk, until you remove them.
- A closing time of 12:00 AM isn't the end of the day, so use 11:59 PM.
- Hours don't cross midnight. The board goes by today's, even for a booking just after midnight, and
  someone who's still waiting at midnight is planned for the new day's start.

## What is proved

The claims in site/src/rules prove these for every shop and time. They cover calls that return, and
stop at the rules' functions, short of the page. A delay is judged by the forecast of the minute in
which the move is made. [The rules](#the-rules) explain the terms.

- **The forecast** is the only one that the rules allow. That includes who changes barber, which
  makes no appointment or break later. No barber has two things at once, and no customer is planned
  twice. Nobody is planned or seated with a barber who isn't in or doesn't offer their service.
  Nobody who has yet to sit down is planned against their choice of barber, or before their return
  time, their appointment or their barber's start. Everyone who still has their place gets a time,
  if a barber can serve them.
- **Quotes.** A walk-in is quoted and taken just when a barber who suits them has a gap within
  hours. They get the barber and the time that were quoted, change nobody's slot, and keep no barber
  later.
- **The time to be back.** Whoever comes at the time that they're given still has their place, and
  an appointment is told of its hold just when the rules say. Stepping out until the time to be back
  changes no slot, and leaves their quote as it was.
- **The line** keeps its order, except that someone who has lost their place goes to its end. A card
  that's moved reaches its new stage with the service and barber that it asked for, and no other
  card changes, but for being penciled in. For the Step out form, this is only proved of someone in
  Waiting who'll be back by their turn.
- **Seating** works whenever the chair is empty and its barber can serve the customer, and it ends
  no break but that barber's. Anyone who isn't done can go back to Waiting.
- **Suggestions.** A customer in the shop is suggested whenever they're planned for this minute.
  Seating them leaves every slot as it was, and so does starting a suggested break. A chair suggests
  just the early start that the rules say. That it costs nothing is checked on every call.
- **Taking anyone** is offered to someone who has a time just when it's sooner, and gives the slot
  that was offered. It names just those whom it delays or keeps later, and nobody loses their time.
  An appointment that takes the offer makes no appointment or break later.
- **Bookings** are covered until their time has passed, apart from edits that only rename them. One
  is only taken if it fits, which is checked on every call, and no appointment loses its slot. One
  that fits is taken, and one that fits with some barber can be saved with anyone. A new one fits if
  a barber who suits it has only walk-ins then, as long as it's within hours and keeps no barber
  later. No new or edited card changes what anyone else asked for.
- **A booking that only changes to anyone** needn't fit, but before its time it makes no other
  appointment later. If the customer has a time, it's never refused and they're no later for it.
- **Hours** that are set are the ones that are planned by, and change no others. Comparing two
  forecasts finds just the barbers who are kept later, and just the breaks that are put back.
- **The pace** follows its rule, and only a barber's own finished cuts change their times. A cut of
  up to four hours that takes from half to twice the menu's time is always learned.
- **A new day** keeps everyone whom its rule says to keep.
- **Breaks.** No change leaves a break with a barber who isn't in.

## What is only tested

- Quotes come true, as long as the barbers keep their pace.
- A booking finds room when someone has to move for it or when it's an edit, and gets the right
  barber. Two slow models check that on generated diaries. Everyone then sits down as promised, and
  nobody who's late is moved at the cost of a break.
- While its barber is in, a booking that changes to anyone in the form puts back no break, and no
  appointment once its own time has passed. If they've gone home, it can change outside others'
  hours.
- The Step out form holds the place of someone who'll be back after their turn, or who's out
  already.
- Others move up after an early start, and whoever had changed barber is penciled in first.
- A new day clears yesterday's cards, and a quote is replaced when it should be.
- Each button, form and setting makes the move that it names. Each form names all whom it delays or
  keeps later, and a booking's form names the breaks that it puts back and only says "Fits" of a
  choice that does.
- The page draws, saves and undoes the right things. That covers the chairs, the cards, the wall,
  the names of the days, the sample, fields that are rejected or left alone, and several windows at
  once.
- Dragging works by mouse and by touch. That's tried in Chromium alone, with a simulated finger.

## The rules

### The forecast

Cuts and breaks that are under way are planned first, then appointments and breaks by their times,
and then walk-ins in the order that they came. Each gets the earliest gap that's left, as far as
hours allow, so a later walk-in who fits a gap may sit down first. The barber who's listed first
wins a tie. A cut that has reached its time is expected to take three more minutes.

The line can't be reordered by dragging. The shop can still seat anyone, book an appointment or plan
a break, and is first shown every customer whom that delays.

### Pace

A barber's pace is the median of the menu's time and their last six cuts of that service. A time is
ignored if it's over four hours, or is out by more than three times from both their pace and the
menu's time. So the menu has to be roughly right.

### Hours

A barber has the shop's hours for that day of the week. **Hours** gives them their own until
midnight, which replace both of the shop's times, and saving the shop's times there makes them
follow it again. A blank means no limit, and a finish has to be later than its start.

A cut is *within hours* if it starts no sooner than its barber does, and ends by their finish. A
change *keeps a barber later* if their last cut then ends further past their finish than before.

- Nobody is planned before their barber's start, and a new walk-in is only taken within hours.
- Someone who's on the board keeps a time, however late the shop runs. They get the gap that runs
  least past a finish, and then the soonest.
- Hours don't move a break or a cut that's under way, and anyone can be seated by hand at any hour.
- A new customer never keeps a barber later. Other moves may, and a form or an offer then says so. A
  walk-in who's edited to run past a finish only brings that warning if it keeps the barber later.

### Quotes and holding a place

- The time to be back is the forecast, rounded down to five minutes.
- A quote stands until the customer changes their service or barber, loses their place, or chooses
  to stay out beyond both it and their turn.
- Stepping out holds a place until the agreed minute, with no grace, unless a new time is agreed
  before then.
- An appointment is for today, and is held for ten minutes. **Step out…** can lengthen that, and
  never shortens it. If they're away and their turn is after the hold, their card says "Held until
  9:25 AM" and the wall says "Be here by 9:25 AM", unless an agreed return time is still to come.
- Someone who has lost their place becomes a walk-in at the end of the line when they come in, sit
  down or agree on a new time.
- A card that wants one barber shows how much sooner anyone would be, and whom that would delay. The
  offer is only green if it delays nobody and keeps no barber later. It never delays an appointment
  or a break.

### Bookings

A booking, or an edit to one, *fits* if it starts on time, is within hours, makes no other
appointment later and keeps no barber later. It may put back a break, and the form first gives that
break's old and new times.

- A booking with anyone fits whenever it would with some barber by name. It's *penciled in* with the
  barber that it had asked for, if that one will do, or else with the first on the list who will.
- If there's no other room, one appointment that takes anyone is moved to another barber, and keeps
  its time and its choice of anyone. One that's late isn't moved at the cost of a break, and none is
  moved past a finish unless that barber is staying later anyway. Someone who's late may also move
  by themselves.
- A booking can be renamed, or changed only to anyone, even if it's running late or outside hours.
  While its barber is in, it starts out with them, and makes no appointment or break later. If
  they've gone home, it needs a gap that delays no appointment, at its own time or at another
  barber's start.
- Once its time has passed, a change that keeps that time doesn't have to fit, and the form only
  says whom it delays or keeps later.
- A choice that can be saved reads "Running late" if it wouldn't start on time, or "After hours" if
  it would run past the finish.

### Appointments that take anyone

Such an appointment waits for the barber who's penciled in, unless it has an *opening*. That's a
sooner start with another barber, which is within hours and makes no other appointment or break
later. If it would run past its barber's finish, a start that's just as soon counts too.

- It takes its soonest opening, which may be behind that barber's own appointment. Walk-ins give
  way.
- If several have one, the soonest start goes first, and then whoever has priority. The rest look
  again.
- If its barber goes home or stops offering the service, it gets the best gap with any barber at its
  own time, which can delay those who are booked for later.
- Each booking, and each appointment that changes to anyone, first pencils in the others where
  they're planned, behind those whom they were to follow. Following a suggestion does so too, but
  only if a slot would otherwise change.

There are two [rare exceptions](#rare-exceptions), in which it stays.

### Suggestions and early starts

A chair suggests whoever is in the shop and is planned there for this minute. An appointment is
*early* if its card is in Waiting before its booked time. Only a chair that would read "Free" or
"Free until" suggests one who's planned there, and reads "Pat is 20 min early", counted to the
booked time.

- They're only suggested if seating them makes no customer or break later, and keeps no barber
  later. Fitting the gap isn't enough, since whoever moves up could take another's. It's judged with
  the others penciled in, so now and then the board leaves out a start that would be free by hand.
- Of those who pass that test, it's whoever is planned soonest.
- They keep their time until they sit down, and then others may move up into it.

### Breaks and a new day

A break waits for the chair to empty, is started by its button, and then runs in full unless it's
ended or someone is seated there. Switching off "In today" drops that barber's breaks, and none can
be planned until they're back.

**Start a new day** keeps everyone who's booked or stepped out and still has their place. It also
keeps all who were added, booked for, due back or seated today, or in the last six hours.

### The wall

A window of at least 1600 by 800 never scrolls. It shows the soonest 20 customers and counts the
rest, and its type shrinks to fit. A smaller window lists everyone. The wall says what taking anyone
would save, but not whom that would delay. It says "Nobody is waiting" when nobody has a time and no
card is in Waiting, and adds "Come on in" if there's time today for some service.

### Windows and forms

- All of a browser's windows share one board, and **Use it for my shop** switches them all. After
  that, **Show the sample Saturday** changes only its own window, until that goes back or is
  reloaded.
- An open form follows another window's changes to the fields that you've left alone. "Back by"
  starts afresh if the customer is back in. A time that you type or pick there is kept, and the
  clock alone doesn't change it.
- A half-typed time on the Shop tab saves nothing, and the field goes back when you leave it.

### Rare exceptions

An appointment passes up an opening in two cases, since leaving could cost another their gap.

- **The back-to-back exception.** It stays while someone behind it is fitted in ahead of two back to
  back who have priority over them, even if leaving would do no harm.
- **The hours exception.** It doesn't take a start that's only as soon, or leave the slot at its
  barber's start, while a customer or a break that's due no sooner is fitted in ahead of both it and
  another behind it. That lasts until the cut or the break is over, or the customer sits down early.

## The code

site/src/desk.stet has the page's state, and views/ and dialogs/ draw it. site/src/rules has the
rules, with no page in them.

| To learn about | Read |
|-|-|
| the board and its moves | shop.stet, card.stet, team.stet, hours.stet and setup.stet |
| the forecast | planner.stet and forecast.stet, and then late.stet for who changes barber |
| quotes and holding a place | quotes.stet, offers.stet, stepping_out.stet and summons.stet |
| bookings | intake.stet, room.stet and to_anyone.stet |
| whom to seat | suggestions.stet, early.stet, chair.stet and seating.stet, in that order |
| what a change would cost | cost.stet and overtime.stet |
| what's proved | turns.stet, openings.stet and promises/, whose lemmas are in proofs/ |

The page runs nothing in that last row. turns.stet and openings.stet state the forecast apart from
the code, and so does the slow model in diary_model.tests.

The page uses Stet's look, sortable, data_table, undo, avatar, icons, dialog, toasts, tabs, menus,
tooltips and shortcuts. It leaves combobox, since services and barbers are few enough to show at
once, and each barber needs a quote beside them. The waiting room is a list and not a data_table,
since it's read from across the room and nobody sorts it. The week's hours are plain fields, as the
Shop tab's other settings are.
