// Seats a customer by hand, and shows first what each barber's chair would cost everyone else.
import avatar { Avatar }
import ../desk
import ../prompts
import ../rules/card { Card }
import ../rules/cost { cost_of }
import ../rules/seating { seat }
import ../rules/team { Barber }
import ../wording { barber_name, cost_sentence, service_name, tint }

pub view SeatForm(card: Card) {
  <h2 id="prompt-title">"Seat {card.order.name}"</h2>
  <p class="muted">
    {service_name(desk.shop, card.order.service)}
    if card.order.wanted is some(barber) {
      ", and asked for {barber_name(desk.shop, barber)}."
    } else {
      ", with anyone."
    }
  </p>
  <div class="options">
    for barber in desk.shop.team.barbers if barber.is_in {
      <ChairOption card={card} barber={barber}/>
    }
  </div>
  <footer><button on.click={prompts.close()}>"Cancel"</button></footer>
}

view ChairOption(card: Card, barber: Barber) {
  live seated = desk.preview(it => seat(edit it, card.id, barber.id, desk.now))

  <button
    class="plain option tint-{tint(desk.shop, barber.id)}"
    disabled={@seated is :refused(_)}
    on.click={if desk.seat(card.id, barber.id) { prompts.close() }}
  >
    <Avatar name={barber.name} aria-hidden="true"/>
    <span class="words">
      <b>{barber.name}</b>
      " "
      match @seated {
        :allowed(after) => {
          cost = cost_of(desk.shop, after, desk.now)
          <small class={if cost.is_nothing() { "good-news" } else { "bad-news" }}>
            if desk.shop.running_break(barber.id, desk.now) is not none { "Ends the break. " }
            {cost_sentence(after, cost)}
          </small>
        }
        :refused(:not_offered) => <small>"Doesn't offer this service."</small>
        :refused(_) => <small>"Has someone in the chair."</small>
      }
    </span>
  </button>
}
