// The forecast, drawn as a lane for each barber that runs from now.
import icons { Icon }
import ../desk
import ../rules/planner { Minute, Slot }
import ../rules/team { Barber }
import ../wording { clock, service_name, tint }

// This many minutes fill the width, and the rest is scrolled to.
const minutes_in_view = 120

pub view Timeline(barbers: [Barber]) {
  live last = desk.slots.map(slot => slot.end).max() else desk.now
  live span = max(minutes_in_view, @last - desk.now)

  <div class="scroller" tabindex="0" role="region" aria-label="Forecast">
    <div
      class="sheet"
      style.width="{percent(@span, minutes_in_view)}%"
      style.min-width="{@span * 6}px"
    >
      <div class="axis" aria-hidden="true">
        <span class="now">"Now"</span>
        for mark in half_hours(desk.now, @span) {
          <span class="mark" style.left="{percent(mark - desk.now, @span)}%">
            // A label that's too near either end would be covered or cut off.
            if 6 <= mark - desk.now <= @span - 10 { {clock(mark)} }
          </span>
        }
      </div>
      for barber in barbers {
        <span class="lane-name" aria-hidden="true">{barber.name}</span>
        <ol class="lane tint-{tint(desk.shop, barber.id)}" aria-label="{barber.name}'s forecast">
          for slot in lane(barber.id) key slot.job { <Block slot={slot} span={@span}/> }
          <OffHours barber={barber.id} span={@span}/>
        </ol>
      }
    </div>
  </div>
}

fn lane(barber: Int) -> List<Slot> {
  desk.slots.filter(slot => slot.barber == barber).sorted_by(slot => slot.start)
}

fn percent(part: Int, whole: Int) -> F64 { F64(part) * 100.0 / F64(whole) }

fn half_hours(now: Minute, span: Int) -> List<Minute> {
  first = now - now.floor_mod(30) + 30
  List.filled_by((now + span - first).ceil_div(30), i => first + i * 30)
}

// Shades the lane before its barber's start and after their finish.
view OffHours(barber: Int, span: Int) {
  live workday = desk.shop.team.workday(barber, desk.now)

  if @workday.start is some(start) and start > desk.now {
    <li
      class="off-hours before"
      aria-hidden="true"
      style.width="{percent(min(start - desk.now, span), span)}%"
    ></li>
  }
  if @workday.finish is some(finish) and finish < desk.now + span {
    <li
      class="off-hours after"
      aria-hidden="true"
      style.left="{percent(max(finish - desk.now, 0), span)}%"
    ></li>
  }
}

type Look = cutting | walk_in | away | booked | rest

data Caption { title: Text, detail: Text, look: Look }

fn caption(slot: Slot) -> Caption {
  :cut(id) = slot.job else return Caption { title: "Break", detail: "", look: :rest }
  card = desk.shop.card(id) else return Caption { title: "", detail: "", look: :walk_in }
  look: Look = match card.stage {
    :in_chair(..) => :cutting
    :stepped_out(_) => :away
    else => if card.order.appointment is none { :walk_in } else { :booked }
  }

  Caption { title: card.order.name, detail: service_name(desk.shop, card.order.service), look }
}

view Block(slot: Slot, span: Int) {
  live words = caption(slot)
  live summary = "{@words.title}, {clock(slot.start)} to {clock(slot.end)}"

  <li
    class="block {@words.look.name}"
    style.left="{percent(slot.start - desk.now, span)}%"
    style.width="{percent(slot.end - slot.start, span)}%"
    aria-label={@summary}
    data-tip={@summary}
  >
    <b>
      match @words.look {
        :away => <Icon name={icons.footprints}/>
        :booked => <Icon name={icons.calendar_clock}/>
        :rest => <Icon name={icons.coffee}/>
        else => {}
      }
      {@words.title}
    </b>
    <small>{@words.detail}</small>
  </li>
}
