// The answer to "How long will it be?", and the forecast that it comes from.
import icons { Icon }
import ../desk
import ../prompts
import ../rules/quotes { menu_quotes }
import ../screens
import ../wording { quoted_wait }
import ./chairs { Chairs }
import ./timeline { Timeline }

pub view Outlook() {
  live barbers = desk.shop.team.barbers.filter(barber => barber.is_in)
  live menu = menu_quotes(desk.shop, desk.slots, desk.now)

  <section class="outlook" aria-label="Outlook">
    <header>
      <h2>"How long will it be?"</h2>
      <ul class="quotes">
        for service in @menu {
          <li>
            <button class="small" on.click={prompts.add_card(service: service.id)}>
              "{service.name} " <b>{quoted_wait(service.slot, desk.now)}</b>
            </button>
          </li>
        }
      </ul>
      <div class="row end">
        <button on.click={prompts.change_hours()}><Icon name={icons.clock}/>"Hours"</button>
        <button on.click={prompts.plan_break()}><Icon name={icons.coffee}/>"Break"</button>
        <button on.click={prompts.book()}><Icon name={icons.calendar_plus}/>"Book"</button>
        <button class="primary" on.click={prompts.add_card()}>
          <Icon name={icons.plus}/>"Add walk-in"
        </button>
      </div>
    </header>
    if @barbers.is_empty() {
      <div class="empty">
        <p>"No barber is in, so there are no waits to quote."</p>
        <button on.click={screens.go_to(:shop)}>"Set up the barbers"</button>
      </div>
    } else {
      <div class="lanes">
        <Chairs barbers={@barbers}/>
        <Timeline barbers={@barbers}/>
      </div>
    }
  </section>
}
