import ./grid { no_marks }

fn barriers_at(stretches: [Stretch]) -> Marks {
  var barriers = no_marks
  for stretch in stretches { barriers[stretch] = true }
  barriers
}

fn even_shore() -> Shore { Shore { beaches: [4; stretch_count], bank: 8 } }

test "each open beach passes half of its sand to the east" {
  var shore = Shore()
  shore.drift(no_marks, 3)
  expect shore.beaches == [5, 4, 4, 2, 4, 4, 3, 4, 5, 4]
  expect shore.bank == 9
}

test "a barrier fills, starves the next beach, and then spills past it" {
  var shore = even_shore()
  shore.drift(barriers_at([2]), 2)
  expect shore.beaches == [4, 4, 6, 2, 4, 4, 4, 4, 4, 4]
  shore.drift(barriers_at([2]), 2)
  expect shore.beaches == [4, 4, 6, 1, 5, 4, 4, 4, 4, 4]
  shore.drift(barriers_at([2]), 2)
  expect shore.beaches == [4, 4, 6, 0, 5, 5, 4, 4, 4, 4]
}

test "a barrier just east of another catches nothing" {
  var shore = even_shore()
  shore.drift(barriers_at([2, 3]), 2)
  expect shore.beaches == [4, 4, 6, 4, 2, 4, 4, 4, 4, 4]
}

test "the bank gives no more than it has" {
  var shore = Shore { beaches: [2, 6, 5, 5, 5, 5, 5, 5, 5, 4], bank: 1 }
  shore.drift(no_marks, 4)
  expect shore.beaches[0] == 2 and shore.bank == 2
}

test "every load is still there after any seasons" (seasons: List<(Marks, Loads, Heading)>) {
  var shore = Shore()
  for (barriers, supply, heading) in seasons { shore.drift(barriers, supply, heading: heading) }
  expect shore.beaches.sum() + shore.bank == 48
}

test "in a drift to the west, the bank feeds the east end and a barrier starves its west" {
  var shore = even_shore()
  shore.drift(barriers_at([7]), 3, heading: :west)
  expect shore.beaches == [4, 4, 4, 4, 4, 4, 2, 6, 4, 5] and shore.bank == 7
}
