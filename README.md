# Who's Next

A walk-in board for a barbershop that quotes honest waits. It learns each barber's pace, plays the
queue forward around appointments and breaks, and gives every customer a time to be back. It runs in
the browser with no server, and is written in Stet, whose pages are experimental.

    stet run --watch    # serves it at http://127.0.0.1:8080, and needs Node 22.15 or later
    stet prove          # proves the claims
    stet test           # runs the tests, some of them in Chromium
    stet release        # writes the site to site/dist

## Using it

It opens on a sample Saturday, whose clock you can move or play. **Use it for my shop** switches
every window to your own barbers and the real clock. After that, **Show the sample Saturday** on the
Shop tab changes only the window in which it's pressed, until that goes back or is reloaded.

- **Board.** Add a walk-in, and see the wait for each barber before you choose one. Drag the card
  through Waiting, Stepped out, In the chair and Done, or use its buttons. A green button is the
  board's suggestion. A card that wants one barber shows how much sooner anyone would be, and
  names everyone whom that would delay. The offer is only green if it delays nobody and keeps no
  barber later. It never delays an appointment or a break. **Hours** changes one barber's start and
  finish, for today only.
- **Waiting room.** The same times in large type. Open it in a second window for the wall. In a
  window of at least 1600 by 800 it never scrolls: it shows the soonest 20 and counts the rest, and
  the type shrinks as the line grows or a name is long. A smaller window lists everyone, and scrolls.
  It says what taking anyone would save, but not whom that would delay. It says "Nobody is waiting"
  when nobody has a time and no card is in Waiting, and only adds "Come on in" if there's time today
  for some service.
- **Shop.** Barbers, services, the opening and closing time for each day of the week, and the pace
  that has been learned. Switching off "In today" also drops that barber's breaks, and none can
  be planned until they're back. A half-typed time leaves the saved one alone, and the field goes
  back to that when you leave it. To have no limit, clear the whole field.

Press `?` for the keys. Everything is saved in this browser only, and its windows share one board. An
open form follows another window's changes to the fields that you've left alone. So "Back by"
follows a time that's agreed in another window, and starts afresh if that has the customer back in. A
time that you type or pick is kept, and the clock alone doesn't change it.

## Limits

- **Only Undo takes back Done.** Undo is forgotten at a reload, or when another window changes the
  board. A card that's done by mistake then has to be added again, at the end of the line.
- **The shop is kept in this browser's storage alone.** A browser that's killed can lose its last
  minute of saves, and clearing its data loses the barbers and their pace. There's no export.
- **Hours don't cross midnight.** The board goes by today's, even for a booking that's just after
  midnight. Someone who's still waiting at midnight is planned for the new day's start.
- **The board can't tell that a barber has left.** Whoever wants them keeps a time until you switch
  off "In today".
- **An appointment is only held for ten minutes, even if its barber is later than that.** If
  they aren't in the shop, their card then also says "Held until 9:25 AM", and the wall says "Be here
  by 9:25 AM". **Step out…** holds an appointment for longer, and until the agreed time has passed,
  both show that instead.
- **Someone who's early is only suggested for the barber they're planned with,** even if they take
  anyone and another chair is free. You can still seat them there by hand.

## The rules that it keeps

Cuts and breaks that are under way are planned first, then appointments and breaks by their times,
and then walk-ins in the order that they came. Each gets the earliest gap that's left, as far as
hours allow.

A barber's start and finish are the shop's for that day of the week, unless they have their own for
today. A blank means no limit, and a finish has to be later than its start.

- Nobody is planned before their barber's start. A cut is *within hours* if it also ends by the
  finish, at that barber's pace.
- Someone who's on the board keeps a time, however late the shop runs. They get the gap that runs
  least past its barber's finish, then the soonest, and then the barber who's listed first.
- Hours don't move a break, or a cut that's under way, and anyone can be seated by hand at any hour.
- A new walk-in is only quoted and taken within hours.
- A change *keeps a barber later* if their last cut then ends further past their finish than before.
  Taking a new customer never does. Other moves may, and each form or offer that names whom it
  delays says so.

An appointment that takes anyone is penciled in with one barber, and waits for them unless it has an
*opening*: a sooner start with another barber that's within hours, and makes no other appointment,
and no break, later. If it would run past its barber's finish, a start that's just as soon counts too.

- It takes its soonest opening, which may be behind that barber's own appointment. Walk-ins give way.
- **If several have one, the soonest start goes first,** and on a tie whoever has priority. The rest
  then look again.
- It doesn't leave while someone behind it has a gap ahead of two back to back who have priority over
  them, as when the first of the two is out for long. Leaving could give that gap to the second. It
  stays even if that wouldn't happen, or else stepping out until one's turn could change who moves.
- **Hours add one case to that exception.** It doesn't take a start that's only as soon, or leave the
  slot at its barber's start, while someone who's due no sooner has been fitted in ahead of both it
  and another who waits behind it. That other could move up and take the gap. It stays until whoever
  was fitted in is done, or else seating them would change the others' times. If they sit down
  before their booked time, they stop counting then. A break that's fitted in counts in the same
  way, by the time at which it was due, until it's over.
- One that changes to anyone starts out with the barber that it had asked for. The others are first
  penciled in, as for a booking, so that it can't take an opening that one of them has moved to.
- If its barber goes out for the day, or stops offering the service, it gets the best gap with any
  barber at its own time, which can delay those who are booked for later.

A booking, or an edit to one, fits if it can start on time, is within hours, makes no other
appointment later and keeps no barber later. It may put back a break, and the form first names each
one, with its time before and after.

- A booking can be renamed, or changed only to anyone, even outside hours. If its barber has gone
  home, it still needs a gap at its time, or at another's start, that delays no appointment. That's
  only so until its time has passed, when it may change to anyone once the form has named whom that
  delays.
- With anyone, it fits whenever it would with some barber by name, and gets the one that it had asked
  for, or else the first who's listed. But a late one that only gives up its barber stays late rather
  than put back a break.
- If there's no room otherwise, one appointment that takes anyone is moved to another barber. They
  keep their time, and still take anyone. One who's late isn't moved at the cost of a break. The move
  only takes them past a barber's finish if that barber is staying later anyway.
- **The board only looks for one customer to move.** A booking that would need two or more moved may
  be refused. Someone who's late takes any opening by themselves, so they may be the second.
- Each booking pencils in the barbers who are then planned for the appointments that take anyone.
  Whoever had moved stays with the new barber, and behind those whom they were to follow. Seating
  whoever is suggested, or starting a break, does the same, but only where someone's slot would
  otherwise change.

An appointment is *early* if its card is in Waiting, and its booked time is still to come. A chair
that would read "Free" or "Free until" suggests one who's planned with its barber, and reads "Pat is
20 min early", counted to the booked time. Any other chair suggests nobody early.

- **Like any suggestion, it costs nobody anything.** They're only suggested if seating them now
  makes no customer and no break later, and keeps no barber later. So a cut that fits the gap may
  still not be, if whoever moves up would take another's gap. It's judged with the others penciled
  in as above, so now and then the board leaves out a start that would be free by hand.
- Of several, it's whoever is planned soonest. One who can't be suggested doesn't hold up the next,
  whose cut may be shorter.
- It's their choice, and they keep their time until they sit down. Then their booked time is free
  again, and others may move up into it.

**Proved,** for every shop and time, by the claims in site/src/rules. They cover calls that return,
and stop at the rules' functions. That the page calls the right one, and shows its answer, is tested.
Whether a move delays anyone is judged by the forecast of the minute in which it's made.

- **The forecast** is the only one that the order above allows. turns.stet states that apart from the
  code: who has a place, who goes first, how long each job takes and who wins a tie. openings.stet
  states who changes barber, and in what order.
  - An appointment that takes an opening goes to a gap within hours. It starts sooner for that, or
    just as soon if it would have run past a finish, and makes no appointment or break later.
  - Every opening is taken, except in the two cases above in which the appointment stays.
  - No barber is planned for two things at once, and no customer is planned twice. Whoever is in a
    chair has it for what's left of their cut, and no chair has two customers in it.
  - A customer is only planned or seated with a barber who's in and offers the service.
  - Someone who has yet to sit down is never planned with another barber than the one they asked
    for, or before their return time, their appointment or their barber's start.
  - Everyone who's waiting, or is out and not yet late, gets a time if a barber can serve them,
    whatever the hours.
  - With no hours set, the best gap is just the earliest, and an opening is just a sooner start.
- **Hours** that are set for a day of the week, or for one barber today, are the ones that are planned
  by, and change no others. They're refused if the finish isn't later than the start. Comparing two
  forecasts finds every barber who's kept later, with their last cut, and no other.
- **The pace** is the median that's described below. A finished cut teaches just its own barber about
  its own service, and nothing else changes a barber's times. A cut of up to four hours that takes
  from half to twice the menu's time is always learned, whatever was timed before.
- **The line.** Stepping out, or coming back by the agreed minute, doesn't change its order. Someone
  who's later goes to its end when they come in, sit down or agree on a new time. Nothing else changes
  its order, though an appointment, or a walk-in who fits a gap, may sit down out of that order.
- **Starting a new day** keeps everyone who's booked or stepped out and still has their place. It also
  keeps all who were added, booked for, due back or seated today, or in the last six hours.
- **Breaks.** No change leaves a break with a barber who isn't in.
- **Moves.** Anyone who isn't done can go to Waiting. A card that's moved reaches its new stage, and
  no other card changes, but for being penciled in as above. They keep all that they asked for, but a
  lost place ends an appointment. Seating puts a customer in the chair that's chosen, whenever that's
  empty and its barber can serve them, and ends no break but that barber's.
  - For the Step out form, this and the line's order are only proved of someone in Waiting who'll be
    back by their turn.
- **Quotes.** A walk-in is quoted and taken just when a barber who suits them has a gap within hours.
  They get the barber and the time that were quoted in that minute, change nobody's slot, and keep no
  barber later. Stepping out until the time to be back changes no slot either, and leaves their quote
  as it was.
- **The time to come.** Whoever comes at the time that their card and the wall give them still has
  their place. An appointment that's away, with no agreed return time to come, is told to be here by
  the end of its hold just when it's planned for later than that.
- **Suggestions.** A customer in the shop is suggested whenever they're planned for this minute, and
  is the one whom that chair shows. Seating them leaves every slot just as it was. So does starting
  the break that a chair suggests.
- **Early starts** are only suggested for someone who's in Waiting, for the barber they're planned
  with, at an empty chair that has nothing due. That barber has started and not yet finished for the
  day, though the cut may end past their finish. The minutes are counted to the booked time.
  - Seating them makes no customer or break later, costs nobody their slot, and keeps no barber
    later. That's checked on every call, by trying the move and comparing the forecasts.
  - Such a chair suggests someone whenever anyone passes that check, and it's the soonest who does.
- **Taking anyone** is offered to someone who has a time just when it's sooner, and gives the slot that
  was offered. The delays and the barbers that are named are just those that it causes or keeps
  later, and nobody loses their time. An appointment that takes anyone by its card makes no
  appointment or break later.
- **Bookings.** These rules cover a new one, and an edit in the form that changes more than the name.
  They only hold if the booked time hasn't passed.
  - One that's taken starts on time, ends by its barber's finish, makes no other appointment later
    and keeps no barber later. That's checked on every call, by comparing the forecasts, and the
    booking is refused otherwise. No appointment loses its slot.
  - An edit that only changes the barber to anyone may run past a finish. If the customer has a time
    in the forecast, it's never refused, and they're no later than they were. If they have none, as
    when their barber has gone home, they may have to wait for the new barber's start.
  - A new one fits if a barber who suits it has nothing but walk-ins planned for that time, as long as
    that's within their hours, and putting it there keeps no barber later.
  - If one fits with some barber by name, it can be saved with anyone. One that fits is taken.
  - Comparing two forecasts finds every break that's later, and no other.
  - Adding or editing a card changes nothing that anyone else asked for, so it moves nobody from
    their barber of choice.

**Only tested**

- Whether a quote comes true, which rests on the barbers keeping their pace.
- That a booking finds room when someone has to move for it, or when it's an edit, and which barber it
  gets. These are tried on generated diaries against two slow models, one of which follows customers
  who are running late. So is that everyone then sits down as promised.
- That a booking moves nobody who's late at the cost of a break.
- That changing to anyone in the form puts back no break, and no appointment once its own time has
  passed. That's only tested while their barber is in. If they've gone home it can do both, and the
  form says so first.
- That the Step out form holds a place until the agreed time, for someone who'll be back after their
  turn, or who's out already.
- Whether a chair is held or due for a break, and whom a card says that it goes before.
- That others move up after an early start, and that whoever had changed barber is penciled in first.
- When the wall says "Nobody is waiting", and "Come on in".
- That the form only says "Fits" of a choice that does, and that each form names all whom it delays
  or keeps later. So is that a booking's form names the breaks that it then puts back.
- That a booking whose barber has gone home can change to anyone outside the others' hours.
- Which name each day of the week has, and that the sample's hours change none of its times.
- That a look at the sample changes nothing in a window that has the shop.
- That a new day does clear yesterday's cards, and when a quote is replaced.
- That each change on the Shop tab, or to a break, does what it says.
- That a time or a number that the page rejects changes nothing that's saved, and nor does a field
  that was left alone while another window changed it.
- All that's drawn, saved or undone, and that each button makes the move that it names.
- Dragging, by mouse and by touch. That's tried in Chromium alone, with a simulated finger.

## What the brief left open

- **Pace** is the median of the menu's time and that barber's last six cuts of the service. A time
  is taken for a slip, and ignored, if it's over four hours, or is out by more than three times from
  both their pace and the menu's time. So the menu has to be roughly right for a barber to be learned.
  A cut that has reached its time is expected to take three more minutes.
- **The time to be back** is the forecast, rounded down to five minutes. There's no grace after an
  agreed return time, but a new one can be agreed before it passes.
- **A quote** stands, to be compared with when they sit down, until they change their service or
  barber, lose their place, or choose to stay out beyond both it and their turn.
- **An appointment** is for today, and is held for ten minutes. After that they're a walk-in.
  Stepping out never shortens that.
- **A booking that's running late** can be renamed, or changed to anyone. While its barber is in,
  that makes no appointment or break later, but if they've gone home it may. Once its time has passed,
  a change books nothing, and the form only says whom it delays or keeps later. A choice that can be
  saved reads "Running late" if it wouldn't start on time, or "After hours" if it would run past the
  finish.
- **A barber's own hours** replace both of the shop's times until midnight, so a later change on the
  Shop tab doesn't reach them. Saving the shop's own times for them makes them follow it again.
- **A walk-in who's on the board** can be edited to run past a finish. The form only warns of that
  when it keeps a barber later, so not if they already have a cut that ends as late.
- **The line can't be reordered by dragging.** The shop can still seat anyone, book an appointment
  or plan a break, and is first shown every customer whom that delays.
- **A break** waits for the chair to empty, is started by its button, and then runs in full.
- If two barbers could start together, the one who's listed first is planned.

## The code

site/src/rules has the rules, with no page in them: start with planner.stet and forecast.stet.
late.stet moves those who have an opening, and intake.stet and room.stet fit a booking in. hours.stet
has the starts and finishes, and overtime.stet finds who's kept later. early.stet finds who can start
early, and summons.stet says when a customer is told to come. turns.stet, openings.stet, promises.stet
and booking_promises.stet state what's proved about forecasts, and proofs/ has the lemmas. None of
those runs. desk.stet has the state, and views/ and dialogs/ draw it.

It uses Stet's look, sortable, data_table, undo, avatar, icons, dialog, toasts, tabs, menus, tooltips
and shortcuts. It leaves combobox, since services and barbers are few enough to show all at once, and
each barber needs a quote beside them. The waiting room is a list and not a data_table, since it's
read from across the room and nobody sorts it. The week's hours are plain fields, as the rest of the
Shop tab's settings are.
