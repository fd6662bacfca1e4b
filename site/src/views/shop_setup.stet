// The Shop tab: who's working and when, what they offer, and how long it takes.
import avatar { Avatar }
import icons { Icon }
import ../desk
import ../prompts { read_name }
import ../rules/team { Barber, Length, Service }
import ../wording { tint }
import ./paces { Paces }
import ./shop_hours { ShopHours }

pub view ShopSetup() {
  <div class="setup">
    <section aria-label="Barbers">
      <h2>"Barbers"</h2>
      <p class="muted">"A barber is only planned for the services that are ticked."</p>
      if desk.shop.team.barbers.is_empty() {
        <p class="empty">"Add your barbers here, and then go to the Board."</p>
      }
      for barber in desk.shop.team.barbers { <BarberRow barber={barber}/> }
      <NewBarber/>
    </section>
    <section aria-label="Services">
      <h2>"Services"</h2>
      <p class="muted">"These times are where each barber's pace starts from."</p>
      for service in desk.shop.team.services { <ServiceRow service={service}/> }
      <NewService/>
    </section>
    <section class="week-hours" aria-label="Opening hours"><ShopHours/></section>
    <section class="paces" aria-label="Pace"><Paces/></section>
    if not desk.is_sample {
      <p class="muted">
        "Your shop is saved in this browser only. "
        <button class="link" on.click={desk.show_sample(true)}>"Show the sample Saturday"</button>
      </p>
    }
  </div>
}

view BarberRow(barber: Barber) {
  fn rename(text: Str) {
    name = read_name(text) else return
    desk.change(it => it.rename_barber(barber.id, name))
  }

  <div class="barber tint-{tint(desk.shop, barber.id)}" role="group" aria-label={barber.name}>
    <div class="line">
      <Avatar name={barber.name} aria-hidden="true"/>
      <input
        class="name"
        aria-label="{barber.name}'s name"
        maxlength="30"
        value={barber.name}
        on.change={rename(value)}
      />
      <label>
        <input
          type="checkbox"
          role="switch"
          aria-label="{barber.name} is in today"
          checked={barber.is_in}
          on.change={desk.change(it => it.set_in(barber.id, checked))}
        />
        "In today"
      </label>
      <button
        class="ghost icon"
        aria-label="Remove {barber.name}"
        on.click={desk.change(it => it.remove_barber(barber.id))}
      >
        <Icon name={icons.trash_2}/>
      </button>
    </div>
    <div class="choice-chips">
      for service in desk.shop.team.services {
        is_offered = barber.offers.has(service.id)
        <label class="choice-chip">
          <input
            type="checkbox"
            aria-label="{barber.name} offers {service.name}"
            checked={is_offered}
            on.change={desk.change(it => it.set_offer(barber.id, service.id, checked))}
          />
          if is_offered { <Icon name={icons.check}/> }
          {service.name}
        </label>
      }
    </div>
  </div>
}

view NewBarber() {
  var typed = ""

  fn add() {
    name = read_name(@typed) else return
    if desk.change(it => it.add_barber(name)) { @typed = "" }
  }

  <form class="line" on.submit={add()}>
    <input
      class="name"
      aria-label="New barber"
      placeholder="New barber's name"
      required
      maxlength="30"
      value={edit @typed}
    />
    <button>"Add barber"</button>
  </form>
}

view ServiceRow(service: Service) {
  fn rename(text: Str) {
    name = read_name(text) else return
    desk.change(it => it.amend_service(Service { ..service, name }))
  }

  <div class="line">
    <input
      class="name"
      aria-label="Name of {service.name}"
      maxlength="30"
      value={service.name}
      on.change={rename(value)}
    />
    <input
      class="minutes"
      inputmode="numeric"
      aria-label="Minutes for {service.name}"
      value={service.minutes}
      on.change={desk.change(it => it.amend_service(Service { ..service, minutes: value }))}
    />
    <span class="muted">"min"</span>
    <button
      class="ghost icon"
      aria-label="Remove {service.name}"
      on.click={desk.change(it => it.remove_service(service.id))}
    >
      <Icon name={icons.trash_2}/>
    </button>
  </div>
}

view NewService() {
  var typed = ""
  var minutes: Length? = 20

  fn add() {
    (some(name), some(length)) = (read_name(@typed), @minutes) else return
    if desk.change(it => it.add_service(name, length)) { @typed = "" }
  }

  <form class="line" on.submit={add()}>
    <input
      class="name"
      aria-label="New service"
      placeholder="New service"
      required
      maxlength="30"
      value={edit @typed}
    />
    <input
      class="minutes"
      inputmode="numeric"
      aria-label="Minutes for the new service"
      required
      value={edit @minutes}
    />
    <button>"Add service"</button>
  </form>
}
