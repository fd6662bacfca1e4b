part of forecast

// The proof that each card makes at most one request.

spec fn asked(made: [Request], id: Int) -> Int { made.count(request => request.job == :cut(id)) }

spec fn entered(entries: [(Minute, Request)], id: Int) -> Int {
  entries.count(entry => entry.1.job == :cut(id))
}

// A card is in a chair, or in the diary, or in the line, and never two of those.
proof fn one_round_each(cards: [Card], team: Team, now: Minute, id: Int) {
  decreases cards.size
  claim asked(cards.filter_map(it => cut_under_way(it, team, now)), id)
      + entered(cards.filter_map(it => appointment(it, team, now)), id)
      + asked(cards.filter_map(it => walk_in(it, team, now)), id)
    <= cards.count(card => card.id == id)

  if cards.size > 0 { one_round_each(cards[..cards.size - 1], team, now, id) }
}
