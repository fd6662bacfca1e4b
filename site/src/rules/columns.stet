// Which cards are in each column of the board, and in what order.
import ./card { Card }
import ./shop { Shop }

pub table Column | title: Str     | when_empty: Str {
  waiting        | "Waiting"      | "Nobody is waiting."
  stepped_out    | "Stepped out"  | "Drag a card here to hold its place."
  booked         | "Booked"       | "No appointments to come."
  in_chair       | "In the chair" | "Drag a card here to start the cut."
  done           | "Done"         | "Finished cuts land here."
}

pub fn column_of(card: Card) -> Column {
  match card.stage {
    :waiting => :waiting
    :stepped_out(_) => :stepped_out
    :booked => :booked
    :in_chair(..) => :in_chair
    :done(..) => :done
  }
}

// Those who are waiting stay in the order of the line. The latest cut to be done comes first.
pub fn cards_in(shop: Shop, column: Column) -> List<Card> {
  claim is_permutation(result, shop.cards.filter(card => column_of(card) == column))

  shop.cards.filter(card => column_of(card) == column).sorted_by(card => match card.stage {
    :waiting => 0
    :stepped_out(back_by) => back_by
    :booked => card.order.appointment else 0
    :in_chair(barber, _) => barber
    :done(_, _, until) => -until
  })
}

// A quote counts as kept if the customer sat down no more than this many minutes after it.
pub const quote_tolerance = 5

// How many minutes after their quote a walk-in sat down, which is negative if they were early.
pub fn quote_error(card: Card) -> Int? {
  match card.stage {
    :in_chair(_, since) | :done(_, since, _) => since - (try card.quoted)
    else => none
  }
}

pub data QuoteRecord { kept: Int, total: Int }

pub fn quote_record(shop: Shop) -> QuoteRecord {
  errors = cards_in(shop, :done).filter_map(quote_error)
  QuoteRecord { kept: errors.count(minutes => minutes <= quote_tolerance), total: errors.size }
}
