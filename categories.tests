test "categories keep their numbers when there are too many for the cache" {
  ids = List.filled_by(2 << slot_bits, at => CategoryId(at * 500_009))
  var categories = Categories.new()
  for _ in 0..2 {
    for number, id in ids { expect categories.add(id) == number }
  }

  for number, id in ids { expect categories.number(id) == number }
}
