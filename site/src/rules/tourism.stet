// How many visitors come in a season. Each one who finds a bed spends a coin.
import ./cliff { Cliff, wide_beach }
import ./grid { Plot, stretch_count }
import ./shore { Shore }
import ./skeleton { Collection }
import ./village { Village }

// These few come whatever there is to see, so a village is never left with no way to earn.
pub const walkers = 2

pub const visitors_per_bone_showing = 3
pub const beds_inland = 2
pub const beds_with_view = 4

// The first three are the visitors that each kind of sight draws.
pub data Trade { shore_bones: Int, museum_bones: Int, beaches: Int, beds: Int }

pub fn Trade.of(village: Village, cliff: Cliff, shore: Shore, collection: Collection) -> Trade {
  // This bound is loose, and is only here to rule out an overflow of the coins.
  claim 0 <= result.visitors() <= 112

  reach = village.reach()
  showing = collection.waiting(cliff).count(bone => reach[bone.stretch])
  var beaches = 0, beds = 0
  for stretch in 0..stretch_count {
    if reach[stretch] and shore.beaches[stretch] >= wide_beach { beaches += 1 }
  }

  for plot, building in village.buildings {
    if building.is_home() { beds += beds_at(cliff, plot) }
  }

  museum_bones = if village.has_museum() { collection.bones().size } else { 0 }
  Trade { shore_bones: showing * visitors_per_bone_showing, museum_bones, beaches, beds }
}

pub fn Trade.interested(self) -> Int { walkers + @shore_bones + @museum_bones + @beaches }

pub fn Trade.visitors(self) -> Int { min(@interested(), @beds) }

// The two rows nearest the brink have a view of the sea.
pub fn has_sea_view(cliff: Cliff, plot: Plot) -> Bool { plot.row - cliff.edges[plot.stretch] < 2 }

pub fn beds_at(cliff: Cliff, plot: Plot) -> Int {
  if has_sea_view(cliff, plot) { beds_with_view } else { beds_inland }
}

test "the first season's visitors come for one bone and one wide beach" {
  trade = Trade.of(Village(:fossil_cliffs), Cliff(:fossil_cliffs), Shore(), Collection())
  expect trade == Trade { shore_bones: 3, museum_bones: 0, beaches: 1, beds: 12 }
  expect trade.visitors() == 6
}

test "only those who find a bed stay" {
  expect Trade { shore_bones: 6, museum_bones: 9, beaches: 2, beds: 14 }.visitors() == 14
}

test "bones that have been brought in draw nobody while there's no museum" {
  cliff = Cliff(:fossil_cliffs)
  var village = Village(:fossil_cliffs), collection = Collection()
  collection.gather(cliff, village.reach())
  expect Trade.of(village, cliff, Shore(), collection).interested() == 3
  village.build(cliff, Plot { stretch: 0, row: 6 }, :museum)
  trade = Trade.of(village, cliff, Shore(), collection)
  expect trade == Trade { shore_bones: 0, museum_bones: 1, beaches: 1, beds: 12 }
}
