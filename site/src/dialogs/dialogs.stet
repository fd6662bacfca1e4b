// Draws whichever dialog is open.
import widgets/dialog { Dialog }
import ../desk
import ../prompts
import ../rules/card { Card }
import ./plan_break { BreakForm }
import ./help { Help }
import ./hours { HoursForm }
import ./order { OrderForm }
import ./seat { SeatForm }
import ./step_out { StepOutForm }

pub view Dialogs() {
  if prompts.open is some(prompt) {
    <Dialog aria-labelledby="prompt-title" key={prompt} on.close={prompts.close()}>
      match prompt {
        :add(start) => <OrderForm start={start} editing={none}/>
        :amend(id) => <WithCard id={id}>
          view form(card) { <OrderForm start={card.order} editing={id}/> }
        </WithCard>
        :help => <Help/>
        :hours(barber) => <HoursForm first_barber={barber}/>
        :plan_break(barber) => <BreakForm first_barber={barber}/>
        :seat(id) => <WithCard id={id}>
          view form(card) { <SeatForm card={card}/> }
        </WithCard>
        :step_out(id) => <WithCard id={id}>
          view form(card) { <StepOutForm card={card}/> }
        </WithCard>
      }
    </Dialog>
  }
}

// Another window can seat or remove a customer while their dialog is open.
view WithCard(id: Int, form: view(Card)) {
  if desk.shop.card(id) is some(card) and card.is_pending() {
    form(card)
  } else {
    <h2 id="prompt-title">"That customer is no longer waiting"</h2>
    <footer><button on.click={prompts.close()}>"Close"</button></footer>
  }
}
