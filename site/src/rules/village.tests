import ./examples { at }
import ./grid { row_count }

const first_cliff = Cliff(:fossil_cliffs)

test "a building needs sound, empty land" {
  var village = Village(:fossil_cliffs)
  expect village.build(first_cliff, at(0, 2), :cottage(4)) fails Refusal.in_the_sea
  expect village.build(first_cliff, at(4, 3), :cottage(4)) fails Refusal.occupied
  village.relocate(first_cliff, at(2, 0), at(2, 1))
  expect village.build(first_cliff, at(2, 0), :cottage(4)) fails Refusal.cracked
  expect village.relocate(first_cliff, at(2, 1), at(2, 0)) fails Refusal.cracked
  expect village.relocate(first_cliff, at(2, 0), at(2, 5)) fails Refusal.empty
  village.build(first_cliff, at(0, 3), :cottage(4))
  expect village.homes() == 5
}

test "there's only one museum, and it isn't a home" {
  var village = Village(:fossil_cliffs)
  village.build(first_cliff, at(0, 6), :museum)
  expect village.build(first_cliff, at(1, 6), :museum) fails Refusal.has_museum
  expect village.has_museum() and village.homes() == 4
}

test "steps reach one stretch to each side, and don't wrap round" {
  var village = Village(:fossil_cliffs)
  village.build_steps(first_cliff, 9)
  expect village.reach() == [false, false, false, true, true, true, false, false, true, true]
  expect village.build_steps(first_cliff, 9) fails Refusal.has_steps
  expect village.build_steps(first_cliff, 2) fails Refusal.cracked
}

test "a fall takes the home and the steps that are on cracked ground" {
  var village = Village(:fossil_cliffs), cliff = Cliff(:fossil_cliffs)
  expect village.threatened(cliff).map(building => building.title()) == ["Samphire Cottage"]
  village.lose_cracked(cliff)
  expect village.homes() == 3 and village.steps[4]
  cliff.fall()
  cliff.suffer_storm([4, 4, 4, 4, 0, 4, 4, 4, 4, 4], 1)
  village.lose_cracked(cliff)
  expect village.homes() == 3 and village.steps == no_marks
}

test "steps are refused on a crack however far the cliff has gone back" {
  var cliff = Cliff(:fossil_cliffs)
  for edge in 1..row_count {
    cliff.fall()
    cliff.suffer_storm([4, 4, 0, 4, 4, 4, 4, 4, 4, 4], 1)
    var village = Village(:fossil_cliffs)
    expect cliff.edges[2] == edge
    expect village.build_steps(cliff, 2) fails Refusal.cracked
  }
}

test "no two cottages have the same name" {
  titles = List.filled_by(100, number => Building.cottage(number).title())
  expect Set.of(titles).size == 100
  expect titles[15..17] == ["Cockle Cottage", "Samphire Cottage 2"]
}
