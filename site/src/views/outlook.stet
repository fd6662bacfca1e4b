// The answer to "How long will it be?", and the forecast that it comes from.
import ../desk
import ../rules/advice { quote }
import ../wording { wait }
import ./chairs { Chairs }
import ./timeline { Timeline }

pub view Outlook() {
  live barbers = desk.shop.team.barbers.filter(barber => barber.is_in)

  <section class="outlook" aria-label="Outlook">
    <header>
      <h2>"How long will it be?"</h2>
      <ul class="quotes">
        for service in desk.shop.team.services {
          slot = quote(desk.shop, service.id, none, desk.slots, desk.now) else continue
          <li>"{service.name} " <b>{wait(slot.start - desk.now)}</b></li>
        }
      </ul>
    </header>
    <div class="lanes">
      <Chairs barbers={@barbers}/>
      <Timeline barbers={@barbers}/>
    </div>
  </section>
}
