// A table of the pace that the board has learned, for each barber who has been timed at a service.
import fields
import extra/data_table
import ../desk
import ../rules/team { Team, timings_kept }

pub data Pace { barber: Text, service: Text, menu: Int, planned: Int, latest: Text }
pub Pace is fields.Fields

fn learned_paces(team: Team) -> List<Pace> {
  var rows = List<Pace>()
  for barber in team.barbers {
    for service in team.services {
      times = barber.times_for(service.id)
      if times.is_empty() { continue }
      rows.push(Pace {
        barber: barber.name,
        service: service.name,
        menu: service.minutes,
        planned: barber.pace(service),
        latest: times.map(minutes => "{minutes}").join(", "),
      })
    }
  }

  rows
}

pub view Paces() {
  live rows = learned_paces(desk.shop.team)
  live columns = [
    data_table.column("barber", "Barber"),
    data_table.column("service", "Service"),
    data_table.column("latest", "Latest cuts (min)", sortable: false),
    data_table.column("menu", "Menu (min)"),
    data_table.column("planned", "Planned (min)"),
  ]
  live table =
    data_table.table(@rows, row => "{row.barber}/{row.service}", @columns, is_paged: false)

  <h2>"Learned pace"</h2>
  <p class="muted">
    "A cut is planned at the median of the menu's time and the barber's last {timings_kept} of that service."
  </p>
  <data_table.Table
    table={@table}
    label="Learned pace"
    empty="Nothing yet. Each cut that's moved to Done is timed."
  />
}
