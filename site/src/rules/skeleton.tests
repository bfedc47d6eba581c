import ./grid { no_marks, row_count, stretch_count }

test "only the right fore paddle shows at the start" {
  expect Collection().waiting(Cliff()) == [:right_fore_paddle]
  expect buried_in(Cliff(), 5) == 4 and buried_in(Cliff(), 2) == 5
}

test "every fall uncovers a bone, until its stretch has no more" {
  for stretch in 0..stretch_count {
    edge = Cliff().edges[stretch]
    left = buried_in(Cliff(), stretch)
    expect left > 0
    for row in edge..row_count {
      expect (bone_under(Plot { stretch, row }) is not none) == (row < edge + left)
    }
  }
}

test "a bone that's out of reach waits, and one that's gathered twice has one place" {
  var cliff = Cliff(), collection = Collection(), reach = no_marks
  cliff.fall()
  reach[2] = true
  collection.gather(cliff, reach)
  collection.gather(cliff, reach)
  expect collection.bones() == [:right_hind_paddle]
  expect collection.waiting(cliff) == [:right_fore_paddle]
}
