// The breaks that haven't started, which are listed with the appointments.
import icons { Icon }
import ../desk
import ../wording { barber_name, clock, length }

pub view Breaks() {
  live coming = desk.shop.breaks.filter(it => not it.has_started).sorted_by(it => it.at)

  if not @coming.is_empty() {
    <ul class="breaks" aria-label="Breaks">
      for rest in @coming {
        name = barber_name(desk.shop, rest.barber)
        start = desk.slots.first_where(slot => slot.job == :rest(rest.id))?.start else rest.at
        <li>
          <Icon name={icons.coffee}/>
          <span>"{name}: {length(rest.minutes)} at {clock(start)}"</span>
          <button
            class="small ghost icon"
            aria-label="Cancel {name}'s break at {clock(start)}"
            on.click={desk.change(it => it.drop_break(rest.id))}
          >
            <Icon name={icons.x}/>
          </button>
        </li>
      }
    </ul>
  }
}
