// Each barber's chair, with a button for what they should do next.
import avatar { Avatar }
import ../desk
import ../rules/chair { Chair, chair_of }
import ../rules/team { Barber }
import ../wording { clock, tint }
import ./move_button { MoveButton }

pub view Chairs(barbers: [Barber]) {
  <ul class="chairs" aria-label="Chairs">
    for barber in barbers {
      chair = chair_of(desk.shop, barber.id, desk.slots, desk.now)
      <li class="tint-{tint(desk.shop, barber.id)}">
        <Avatar name={barber.name} aria-hidden="true"/>
        <div class="about"><b>{barber.name}</b><small class="doing">{describe(chair)}</small></div>
        <NextMove barber={barber} chair={chair}/>
      </li>
    }
  </ul>
}

fn describe(chair: Chair) -> Text {
  match chair {
    :cutting(card) => "With {card.order.name}"
    :resting(_, until) => "On a break until {clock(until)}"
    :ready_for(_) => "Chair is free"
    :break_due(_) => "Break is due"
    :held_for(card, until) => "Held for {card.order.name} until {clock(until)}"
    :free(some(until)) => "Free until {clock(until)}"
    :free(none) => "Free"
  }
}

view NextMove(barber: Barber, chair: Chair) {
  match chair {
    :cutting(card) => <MoveButton
      class="next"
      aria-label="Done with {card.order.name}"
      on.press={desk.finish(card.id)}
    >
      "Done"
    </MoveButton>
    :ready_for(card) => <MoveButton class="next go" on.press={desk.seat(card.id, barber.id)}>
      <span>"Seat {card.order.name}"</span>
    </MoveButton>
    :break_due(id) => <MoveButton
      class="next go"
      on.press={desk.change(it => it.start_break(id, desk.now))}
    >
      "Start break"
    </MoveButton>
    :resting(id, _) => <MoveButton class="next" on.press={desk.change(it => it.drop_break(id))}>
      "End break"
    </MoveButton>
    else => {}
  }
}
