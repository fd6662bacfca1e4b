// The columns of cards.
import extra/sortable
import ../desk
import ../prompts { move_card }
import ../rules/columns { Column, cards_in, quote_record, quote_tolerance }
import ./breaks { Breaks }
import ./ticket { Ticket }

pub view Board() {
  live lists = Column.all.map(column => cards_in(desk.shop, column))
  live board = sortable.board(
    @lists,
    card => card.id,
    card => card.order.name,
    on.move: move_card(value.id, Column.all[value.to.list]),
  )

  <div class="board">
    for index, column in Column.all key column {
      <section class="column {column.name}" aria-label={column.title}>
        <h2>{column.title} " " <span class="count">{@lists[index].size}</span></h2>
        if column is :done { <Honesty/> } else if column is :booked { <Breaks/> }
        <div class="pile">
          if @lists[index].is_empty() { <p class="hint">{column.when_empty}</p> }
          <sortable.Column class="cards" board={@board} index={index} label={column.title}>
            view row(card) { <Ticket card={card}/> }
          </sortable.Column>
        </div>
      </section>
    }
  </div>
}

view Honesty() {
  live record = quote_record(desk.shop)

  if @record.total > 0 {
    <p class="honesty">
      <b>"{@record.kept} of {@record.total}"</b>
      " sat down no more than {quote_tolerance} min after their quote."
    </p>
  }
}
