// When a customer who has a slot is asked to be in the shop. Their card and the wall both go by it.
import ./card { Card }
import ./planner { Minute, Slot }
import ./stepping_out { time_to_be_back }
import ./turns { has_place }

pub type Summons =
  | take_a_seat
  // They're in the shop, and could step out until then.
  | be_back_by(Minute)
  // They're out, and have agreed on this time.
  | due_back_by(Minute)
  // They aren't in the shop, and are only given the time of their slot.
  | appointment
  // Their slot is after their appointment's hold, which ends at this time.
  | be_here_by(Minute)

pub fn summons_for(card: Card, slot: Slot, now: Minute) -> Summons {
  // Whoever comes at the time that they're given, which is still to come, has kept their place.
  claim if has_place(card, now) and slot.start >= now {
    time_given(result, slot) >= now and has_place(card, time_given(result, slot))
  }

  // The hold is given just to an appointment that's away, has no return time to go by, and would
  // have lost its place by its turn.
  spec is_away = card.stage is :booked or (card.stage is :stepped_out(back_by) and back_by < now)
  claim if has_place(card, now) and card.order.appointment is some(at) {
    if is_away and slot.start > at + 10 {
      result == :be_here_by(at + 10)
    } else {
      result is not :be_here_by(_)
    }
  }

  match card.stage {
    :stepped_out(back_by) if back_by >= now => :due_back_by(back_by)
    // After the return time, only an appointment still has a place.
    :booked | :stepped_out(_) => if card.held_until() is some(last) and last < slot.start {
      :be_here_by(last)
    } else {
      :appointment
    }
    _ if slot.start == now => :take_a_seat
    else => :be_back_by(time_to_be_back(slot, now))
  }
}

spec fn time_given(summons: Summons, slot: Slot) -> Minute {
  match summons {
    :be_back_by(time) | :due_back_by(time) | :be_here_by(time) => time
    :take_a_seat | :appointment => slot.start
  }
}
