// Ways to read the page back, which the page tests share. They all start from the sample Saturday,
// whose forecast is in rules/sample.tests.
import test_tabs { BrowserTab, css }

pub fn chairs(tab: BrowserTab) -> List<Text> { tab.texts(css(".chairs .doing")) }

// What a screen reader says for each block in a barber's lane.
pub fn lane(tab: BrowserTab, barber: Str) -> List<Text> {
  blocks = ".lane[aria-label^='{barber}'] .block"
  List.filled_by(tab.count(css(blocks)), i => tab.name_of(css("{blocks}:nth-child({i + 1})")))
}

pub fn skip_ahead(tab: BrowserTab, minutes: Int) {
  for _ in 0..minutes / 5 { tab.click("+5 min") }
}

// The names in a column, which is given by its class.
pub fn names_in(tab: BrowserTab, column: Str) -> List<Text> {
  tab.texts(css(".column.{column} h3"))
}

// The lines of a customer's card, apart from its name and its buttons.
pub fn ticket(tab: BrowserTab, name: Str) -> List<Text> {
  tab.texts(css(".ticket[aria-label='{name}'] :is(.figure, p, .offer)"))
}
