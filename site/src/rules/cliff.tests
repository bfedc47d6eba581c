fn cuts(edges: [Edge; stretch_count], beaches: Beaches, force: u8) -> List<Int> {
  var cliff = Cliff { edges, cracks: no_marks }
  cliff.suffer_storm(beaches, force)
  List.filled_by(stretch_count, stretch => stretch).filter(stretch => cliff.cracks[stretch])
}

test "a storm cuts the narrowest beaches, as many as its force" {
  beaches: Beaches = [3, 5, 1, 4, 4, 0, 4, 2, 4, 4]
  expect cuts([0; 10], beaches, 0) == []
  expect cuts([0; 10], beaches, 1) == [5]
  expect cuts([0; 10], beaches, 3) == [2, 5, 7]
}

test "four loads shield a cliff from any storm" {
  expect cuts([0; 10], [4, 4, 4, 3, 4, 4, 4, 4, 4, 4], 3) == [3]
}

test "a tie goes to the headland, and then to the west" {
  expect cuts([3, 3, 3, 3, 3, 3, 1, 3, 3, 3], [2; 10], 1) == [6]
  expect cuts([3, 3, 3, 3, 3, 3, 1, 3, 3, 3], [2; 10], 2) == [0, 6]
}

test "a storm wastes nothing on bedrock" {
  expect cuts([7, 0, 0, 0, 0, 0, 0, 0, 0, 0], [0, 4, 4, 3, 4, 4, 4, 4, 4, 4], 1) == [3]
}

test "only the cracked row falls" {
  var cliff = Cliff(:fossil_cliffs)
  expect cliff.is_cracked(Plot { stretch: 2, row: 0 })
  expect not cliff.is_cracked(Plot { stretch: 2, row: 1 })
  cliff.fall()
  expect cliff.edges == [3, 2, 1, 1, 1, 1, 2, 2, 3, 2]
  expect not cliff.has_land(Plot { stretch: 2, row: 0 })
  expect cliff.has_land(Plot { stretch: 2, row: 1 })
}
