// Works through generated days as the board says, to see that its times come true.
import ./chair { chair_of }
import ./days { Step, through_a_day }
import ./fixtures { al, bo, haircut, trim }
import ./forecast { forecast, slot_of }
import ./planner { Choice, Minute, Slot }
import ./seating { seat, start_break }
import ./shop { Shop }

type Day = List<Step> where it.size <= 25

fn paces(shop: Shop) -> List<Choice> {
  shop.team.choices(haircut, none) + shop.team.choices(trim, none)
}

// Each cut ends when it was expected to, and everyone who's out comes in when they're due.
fn keep_to_time(edit shop: Shop, promised: [Slot], now: Minute) {
  for card in copy shop.cards {
    slot = slot_of(promised, card.id) else continue
    match card.stage {
      :in_chair(..) if slot.end == now => shop.finish(card.id, now)
      :stepped_out(back_by) if back_by <= now => shop.wait(card.id, now)
      :booked if card.order.appointment is some(at) and at <= now => shop.wait(card.id, now)
      else => {}
    }
  }
}

// It stops if a pace changes, since the times that were promised came from the old one.
// Whoever is early chooses to wait for their time.
fn work_through(before: Shop, from: Minute) {
  promised = forecast(before, from)
  var shop = copy before
  for now in from..=(promised.map(slot => slot.end).max() else from) {
    keep_to_time(edit shop, promised, now)
    if paces(shop) != paces(before) { return }
    for barber in [al, bo] {
      match chair_of(shop, barber, forecast(shop, now), now) {
        :ready_for(card) => seat(edit shop, card.id, barber, now)
        :break_due(id) => start_break(edit shop, id, now)
        else => {}
      }
    }

    for slot in promised.filter(it => it.start == now) {
      :cut(id) = slot.job else continue
      expect shop.card(id)?.chair() == slot.barber
    }
  }
}

test "while the barbers keep their pace, everyone sits down when and where the board said" (
  steps: Day,
) {
  set_time_limit(120s)
  through_a_day(steps, (shop, now) => {
    work_through(shop, now) catch _ { panic("the board's moves are allowed") }
  })
}
