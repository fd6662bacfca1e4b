// Each barber's chair, with a button for what they should do next.
import avatar { Avatar }
import ../desk
import ../rules/chair { Chair }
import ../rules/seating { start_break }
import ../rules/team { Barber }
import ../wording { clock, length, tint }

pub view Chairs(barbers: [Barber]) {
  <ul class="chairs" aria-label="Chairs">
    for barber in barbers {
      chair = desk.chairs.get(barber.id) else continue
      <li class="tint-{tint(desk.shop, barber.id)}">
        <Avatar name={barber.name} aria-hidden="true"/>
        <div class="about" class.early={chair is :early(..)}>
          <b>{barber.name}</b>
          <small class="doing"><Doing chair={chair}/></small>
        </div>
        <NextMove barber={barber} chair={chair}/>
      </li>
    }
  </ul>
}

view Doing(chair: Chair) {
  match chair {
    :cutting(card) => "With {card.order.name}"
    :resting(_, until) => "On a break until {clock(until)}"
    :ready_for(_) => "Chair is free"
    :early(card, minutes) => {
      // The name has its own span, so that a long one is cut short and the rest still shows.
      <span class="who">{card.order.name}</span>
      " "
      <span class="state">"is {length(minutes)} early"</span>
    }
    :break_due(_) => "Break is due"
    :held_for(card, until) => "Held for {card.order.name} until {clock(until)}"
    :free(some(until)) => "Free until {clock(until)}"
    :free(none) => "Free"
    :starts(at) => "Starts at {clock(at)}"
    :finished(at) => "Finished at {clock(at)}"
  }
}

view NextMove(barber: Barber, chair: Chair) {
  match chair {
    :cutting(card) => <button
      class="small next"
      aria-label="Done with {card.order.name}"
      on.click={desk.finish(card.id)}
    >
      "Done"
    </button>
    :ready_for(card) | :early(card, _) => <button
      class="small next go"
      on.click={desk.seat(card.id, barber.id)}
    >
      <span>"Seat {card.order.name}"</span>
    </button>
    :break_due(id) => <button
      class="small next go"
      on.click={desk.change(it => start_break(edit it, id, desk.now))}
    >
      "Start break"
    </button>
    :resting(id, _) => <button class="small next" on.click={desk.change(it => it.drop_break(id))}>
      "End break"
    </button>
    else => {}
  }
}
