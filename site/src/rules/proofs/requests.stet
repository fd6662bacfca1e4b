part of forecast

// What the forecast's proof says about its requests: each is a card's own, and no card makes two.

spec fn are_for(made: [Request], cards: [Card], team: Team, now: Minute) -> Bool {
  every request in made {
    request.job is :rest(_) or any card in cards { is_for(request, card, team, now) }
  }
}

spec fn is_for(request: Request, card: Card, team: Team, now: Minute) -> Bool {
  request.job == :cut(card.id)
    and (every choice in request.choices { team.can_do(choice.barber, card.order.service) })
    and if card.is_pending() {
      respects(request, card) and request == request_for(card, team, now)
    }
}

// Whether a request keeps to the card's barber, its return time and its appointment.
spec fn respects(request: Request, card: Card) -> Bool {
  (every choice in request.choices {
    card.order.wanted is none or card.order.wanted == choice.barber
  })
    and (if card.stage is :stepped_out(back_by) { request.ready >= back_by })
    and (if card.order.appointment is some(at) { request.ready >= at })
}

spec fn entered(entries: [(Minute, Request)], id: Int) -> Int {
  entries.count(entry => entry.1.job == :cut(id))
}

// A card is in a chair, or in the diary, or in the line, and never two of those.
proof fn one_round_each(cards: [Card], team: Team, now: Minute, id: Int) {
  decreases cards.size
  claim asked(cards.filter_map(it => cut_under_way(it, team, now)), id)
      + entered(cards.filter_map(it => appointment(it, team, now)), id)
      + asked(cards.filter_map(it => walk_in(it, team, now)), id)
    <= cards.count(card => card.id == id)

  if cards.size > 0 { one_round_each(cards[..cards.size - 1], team, now, id) }
}
