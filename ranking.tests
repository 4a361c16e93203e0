test "an entry that could still be tied waits for a lower id" {
  var ranking = Ranking.new(Limits { size: 1, per_creator: 1 }, proof_only(7))
  ranking.add(Entry { score: 7, id: 2, creator: 1, position: 0 })
  ranking.settle_above(7)
  expect not ranking.is_full()

  ranking.add(Entry { score: 7, id: 1, creator: 1, position: 1 })
  ranking.settle_above(6)
  expect ranking.finish().map(entry => entry.id) == [1]
}
