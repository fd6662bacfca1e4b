part of intake

// All that's special about an appointment that changes to anyone.

// What a booking is held to. It's easier on an edit that only changes the barber to anyone, and
// perhaps the name, since that asks nothing new of the shop.
type Terms =
  // A new booking, or any other edit.
  | usual
  // It only changes to anyone, and has this slot, which it can always keep.
  | has_slot(Slot)
  // It only changes to anyone, and has no slot, as when its barber has gone home.
  | stranded

fn terms_for(before: Settled, id: Int, order: Order) -> Terms {
  claim (result is not :usual) == only_takes_anyone(before.shop, id, order)

  card = before.shop.card(id) else return :usual
  if order != Order { ..card.order, name: order.name, wanted: none } { return :usual }
  :has_slot(slot_of(before.slots, id) else return :stranded)
}

// Whether it may have a room in which it's on time, and no other appointment is later.
fn Terms.allow(self, room: Room, before: [Slot]) -> Bool {
  match self {
    :usual => not room.breaks_hours
    // It can stay with its barber, and does so rather than put back a break.
    :has_slot(_) => not room.breaks_hours and later_breaks(before, room.settled.slots).is_empty()
    // Hours mustn't stop it from getting a time.
    :stranded => true
  }
}

// The latest that it may start, now that it has the slot `own`.
fn Terms.latest_start(self, booked: Minute, own: Slot?, team: Team, now: Minute) -> Minute {
  match self {
    :usual => booked
    // It may be running late already, and only has to be no later.
    :has_slot(was) => was.start
    // It may wait for its new barber to start.
    :stranded => max(booked, team.workday(own?.barber else return booked, now).start else booked)
  }
}

// Whether it's refused for running past a finish, or for keeping a barber later.
fn Terms.mind_hours(self) -> Bool { self is :usual }

// The shop in which to give a card an order that books nothing. An appointment that drops its
// barber could take the opening that another has moved to, so then the others are penciled in
// first, as they are for every booking. Unlike the terms, this holds whatever else the edit
// changes.
pub fn ready_for_edit(shop: Shop, id: Int, order: Order, now: Minute) -> Shop {
  claim only_pencils_differ(shop, result)

  drops_barber = order.appointment is not none
    and order.wanted is none
    and shop.card(id)?.order.wanted is not none
  if drops_barber { settle(shop, now).shop } else { shop }
}
