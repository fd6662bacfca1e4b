import ./fixtures { al, join, small_shop, trim }

test "a quote is kept by sitting down early, or up to five minutes late" {
  var shop = small_shop()
  for hour, lateness in [-20, 5, 6] {
    (id, start) = (join(edit shop, trim), hour * 60)
    shop.set_quote(id, start - lateness)
    shop.seat(id, al, start)
    shop.finish(id, start + 10)
  }

  expect quote_record(shop) == QuoteRecord { kept: 2, total: 3 }
}
