import test_tabs { css, open_tab }
import ./page_helpers { lane, names_in, open_on, skip_ahead, step_out, ticket, wall_rows }
import ./rules/fixtures { al, haircut, join, small_shop }
import ./rules/sample { Sample }

with test_tabs

test "each card is in its column, in order" {
  tab = open_tab("/")
  expect names_in(tab, "waiting") == ["Ben", "Jay", "Omar", "Sam", "Theo"]
  expect names_in(tab, "stepped_out") == ["Tom"]
  expect names_in(tab, "booked") == ["Mr. Okafor", "Felix"]
  expect names_in(tab, "in_chair") == ["Andre", "Luis"]
  expect names_in(tab, "done") == ["Ravi", "Walt", "Nico"]
  expect tab.texts(css(".count")) == ["5", "1", "2", "2", "3"]
}

test "a waiting card has a time to be back, and what accepting anyone would save" {
  expect ticket(open_tab("/"), "Ben") == [
    "in 14 min",
    "Haircut, wants Marco",
    "Marco at 10:54 AM Be back by 10:50 AM",
    "Take anyone: 9 min sooner, with Dee",
    "Delays Jay by 20 min and Theo by 10 min.",
  ]
}

test "accepting anyone gives the time that was offered, and keeps the place" {
  tab = open_tab("/")
  tab.click("Take anyone: 45 min sooner, with Dee")
  expect ticket(tab, "Omar")
    == ["in 35 min", "Haircut, takes anyone", "Dee at 11:15 AM Be back by 11:15 AM"]
  expect names_in(tab, "waiting") == ["Ben", "Jay", "Omar", "Sam", "Theo"]
}

test "a walk-in who's suggested out of turn says whom they pass" {
  expect ticket(open_tab("/"), "Sam").last()
    == "Goes before Tom, Ben, Jay, and Omar, and delays nobody."
}

test "a cut that runs over says so, and so do the cards that it holds up" {
  tab = open_tab("/")
  expect ticket(tab, "Luis") == ["5 min left", "Skin fade with Dee"]
  bar = css(".ticket[aria-label=Luis] progress")
  expect (tab.attribute(bar, "value"), tab.attribute(bar, "max")) == ("25", "30")
  skip_ahead(tab, 10)
  expect ticket(tab, "Luis")[0] == "5 min over"
  expect ticket(tab, "Jay")[2..]
    == ["Dee at 10:53 AM Be back by 10:50 AM", "8 min later than quoted"]
}

test "someone who's out is planned until their time, and then isn't" {
  tab = open_tab("/")
  skip_ahead(tab, 15)
  expect ticket(tab, "Tom").last() == "Yusuf at 10:55 AM Due back by 10:55 AM"
  skip_ahead(tab, 5)
  expect ticket(tab, "Tom").last() == "Held until 10:55 AM. They'll rejoin at the end of the line."
  expect not lane(tab, "Yusuf").any(block => block.starts_with("Tom"))
}

test "the done column compares each wait with its quote" {
  tab = open_tab("/")
  expect ticket(tab, "Walt") == ["Took 30 min", "Haircut with Marco", "Sat down 1 min late"]
  skip_ahead(tab, 15)
  tab.click(css(".chairs [aria-label='Done with Luis']"))
  tab.click(css(".chairs button", text: "Seat Jay"))
  skip_ahead(tab, 30)
  tab.click(css(".chairs [aria-label='Done with Jay']"))
  expect ticket(tab, "Jay").last() == "Sat down 10 min late"
  expect tab.texts(css(".honesty b")) == ["4 of 5"]
}

test "a quote that the shop has missed is only replaced if the customer stays out past their turn" {
  (back_by, verdict, record) =
    each(("10:53", "Sat down 10 min late", "4 of 5"), ("10:55", "Sat down as quoted", "5 of 5"))
  tab = open_tab("/")
  skip_ahead(tab, 10)
  expect ticket(tab, "Jay")[2..]
    == ["Dee at 10:53 AM Be back by 10:50 AM", "8 min later than quoted"]
  step_out(tab, "Jay", back_by)
  tab.click("Back: Jay")
  skip_ahead(tab, 5)
  for button in ["Done: Luis", "Seat: Jay", "Done: Jay"] { tab.click(button) }
  expect ticket(tab, "Jay").last() == verdict and tab.texts(css(".honesty b")) == [record]
}

test "someone who's out past their return time, but early for their appointment, is shown as booked" {
  tab = open_tab("/")
  tab.click("Arrived: Felix")
  tab.click("Step out: Felix")
  tab.click("In 10 min")
  tab.click("Hold their place")
  skip_ahead(tab, 10)
  expect ticket(tab, "Felix").last() == "Yusuf at 11:45 AM Due back by 10:50 AM"
  skip_ahead(tab, 5)
  expect ticket(tab, "Felix").last() == "Yusuf at 11:45 AM"
  tab.click("Waiting room")
  expect wall_rows(tab).has("11:45 AM Felix with Yusuf Appointment")
}

test "whoever is out, and however late, every time to be back is still to come" {
  set_time_limit(120s)
  (appointment, back_by) = (each(none, some(30)), each(10, 35, 50))
  var day = Sample { shop: small_shop(), now: 0 }
  day.shop.step_out(join(edit day.shop, haircut, wanted: al, booked: appointment), back_by, 0)
  join(edit day.shop, haircut, wanted: al)
  (desk, wall) = (open_on(day), open_tab("/"))
  wall.click("Waiting room")
  var passed = List<Text>()
  for _ in 0..12 {
    lines = desk.texts(css(".plan")) + wall.texts(css(".advice > span"))
    times = lines.filter_map(line => line.cut_text("back by ").1)
    expect times.all(time => not passed.has(time))
    if passed.is_empty() { expect not times.is_empty() }
    passed.append(desk.texts(css(".clock")))
    desk.click("+5 min")
  }
}
