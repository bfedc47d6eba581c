import ./grid { no_marks, row_count, stretch_count }

const first_cliff = Cliff(:fossil_cliffs)

test "only the right fore paddle shows at the start" {
  expect Collection().waiting(first_cliff) == [:right_fore_paddle]
  expect buried_in(first_cliff, 5) == 4 and buried_in(first_cliff, 2) == 5
}

test "every fall uncovers a bone, until its stretch has no more" {
  for stretch in 0..stretch_count {
    edge = first_cliff.edges[stretch]
    left = buried_in(first_cliff, stretch)
    expect left > 0
    for row in edge..row_count {
      expect (bone_under(Plot { stretch, row }) is not none) == (row < edge + left)
    }
  }
}

test "a bone that's out of reach waits, and one that's gathered twice has one place" {
  var cliff = Cliff(:fossil_cliffs), collection = Collection(), reach = no_marks
  cliff.fall()
  reach[2] = true
  collection.gather(cliff, reach)
  collection.gather(cliff, reach)
  expect collection.bones() == [:right_hind_paddle]
  expect collection.waiting(cliff) == [:right_fore_paddle]
}
