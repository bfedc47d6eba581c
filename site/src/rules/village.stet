// What has been built, on the clifftop and on the shore. What it costs is in game.stet.
import ./cliff { Cliff }
import ./coasts { Coast, chapel_plot }
import ./grid { Marks, Plot, Stretch, all_plots, no_marks, stretch_count }

// A cottage's number gives it its name and its colors, which it keeps when it's moved.
pub type Building = cottage(number: Size) | museum | chapel

pub fn Building.is_home(self) -> Bool { self is :cottage(_) }

pub table Refusal | reason: Str {
  in_the_sea      | "The sea has taken that ground."
  cracked         | "That ground is cracked, and falls when the season ends."
  occupied        | "Something stands there already."
  empty           | "There's no building there to move."
  immovable       | "The chapel can't be moved."
  has_museum      | "The village has its museum. You can move it."
  has_steps       | "There are steps here already."
  has_barrier     | "There's a barrier here already."
  no_timber       | "There's timber for only one barrier. Take the other down first."
  no_barrier      | "There's no barrier here."
  too_dear        | "The village can't afford that yet."
  game_is_over    | "This village's story is over."
}

pub type Village {
  pub readonly buildings: Map<Plot, Building>,
  pub readonly steps: Marks,
  pub readonly barriers: Marks,
}

// The first cottage stands on Seal Point's cracked ground, so the game opens with a warning.
pub fn Village.new(coast: Coast) -> Village {
  var buildings = Map<Plot, Building>(), steps = no_marks
  buildings[Plot { stretch: 2, row: 0 }] = :cottage(0)
  buildings[Plot { stretch: 4, row: 3 }] = :cottage(1)
  buildings[Plot { stretch: 6, row: 4 }] = :cottage(2)
  buildings[Plot { stretch: 8, row: 4 }] = :cottage(3)
  if coast.has_chapel { buildings[chapel_plot] = :chapel }
  steps[4] = true
  Village { buildings, steps, barriers: no_marks }
}

pub fn Village.homes(self) -> Int { @buildings.count((_, building) => building.is_home()) }

pub fn Village.museum(self) -> Plot? {
  @buildings.keys().first_where(plot => @buildings[plot] == :museum)
}

pub fn Village.has_museum(self) -> Bool {
  claim result == any _, building in @buildings { building == :museum }

  @museum() is not none
}

// Steps let people onto their own stretch of the shore, and the one on each side.
pub fn Village.reach(self) -> Marks {
  claim every stretch in 0..stretch_count {
    result[stretch] == any near in 0..stretch_count { @steps[near] and -1 <= near - stretch <= 1 }
  }

  var reach = no_marks
  for stretch in 0..stretch_count {
    reach[stretch] = @steps[stretch]
      or (stretch > 0 and @steps[stretch - 1])
      or (stretch < stretch_count - 1 and @steps[stretch + 1])
  }

  reach
}

// Nothing may go on cracked ground, since it would then fall without a full turn's warning.
fn Village.check_site(self, cliff: Cliff, plot: Plot) {
  if not cliff.has_land(plot) { fail Refusal.in_the_sea }
  if @buildings.has(plot) { fail Refusal.occupied }
  if cliff.is_cracked(plot) { fail Refusal.cracked }
}

pub fn Village.free_sites(self, cliff: Cliff) -> Int {
  all_plots.count(
    plot => cliff.has_land(plot) and not cliff.is_cracked(plot) and not @buildings.has(plot)
  )
}

pub fn Village.build(edit self, cliff: Cliff, plot: Plot, building: Building) {
  if building == :museum and @has_museum() { fail Refusal.has_museum }
  @check_site(cliff, plot)
  @buildings[plot] = building
}

pub fn Village.relocate(edit self, cliff: Cliff, from: Plot, to: Plot) {
  if not @buildings.has(from) { fail Refusal.empty }
  if @buildings[from] == :chapel { fail Refusal.immovable }
  @check_site(cliff, to)
  if @buildings.swap_remove(from) is some(building) { @buildings[to] = building }
}

pub fn Village.build_steps(edit self, cliff: Cliff, stretch: Stretch) {
  if @steps[stretch] { fail Refusal.has_steps }
  if cliff.cracks[stretch] { fail Refusal.cracked }
  @steps[stretch] = true
}

pub fn Village.build_barrier(edit self, coast: Coast, stretch: Stretch) {
  if @barriers[stretch] { fail Refusal.has_barrier }
  if coast.has_one_barrier and @barriers.has(true) { fail Refusal.no_timber }
  @barriers[stretch] = true
}

pub fn Village.remove_barrier(edit self, stretch: Stretch) {
  if not @barriers[stretch] { fail Refusal.no_barrier }
  @barriers[stretch] = false
}

// The buildings that will fall when the season ends, unless they're moved.
pub fn Village.threatened(self, cliff: Cliff) -> List<Building> {
  claim every plot, building in @buildings {
    if cliff.is_cracked(plot) { result.has(building) }
  }

  // Nothing on sound ground is listed, and nothing is listed twice.
  claim every listed in result {
    any plot, building in @buildings { building == listed and cliff.is_cracked(plot) }
  }

  claim result.size == @buildings.count((plot, _) => cliff.is_cracked(plot))

  @buildings.keys().filter(plot => cliff.is_cracked(plot)).map(plot => @buildings[plot])
}

// Removes the buildings and the steps that are on cracked ground, as it falls.
pub fn Village.lose_cracked(edit self, cliff: Cliff) {
  claim every plot: Plot {
    @buildings.get(plot) == if cliff.is_cracked(plot) { none } else { (old @buildings).get(plot) }
  }

  claim every stretch in 0..stretch_count {
    @steps[stretch] == (old @steps[stretch] and not cliff.cracks[stretch])
  }

  claim @barriers == old @barriers
  claim @homes()
    == old @homes() - (old self).threatened(cliff).count(building => building.is_home())

  @buildings.retain((plot, _) => not cliff.is_cracked(plot))
  for stretch in 0..stretch_count {
    if cliff.cracks[stretch] { @steps[stretch] = false }
  }
}

const cottage_names: List<Text> = [
  "Samphire", "Thrift", "Kittiwake", "Limpet", "Tamarisk", "Curlew", "Driftwood", "Sea Holly",
  "Ammonite", "Fulmar", "Periwinkle", "Spindrift", "Puffin", "Campion", "Razorbill", "Cockle",
]

// Once the names run out they come round again with a number, so that a warning names just one
// home.
pub fn Building.title(self) -> Text {
  match self {
    :cottage(number) if number < cottage_names.size => "{cottage_names[number]} Cottage"
    :cottage(number) =>
      "{cottage_names[number % cottage_names.size]} Cottage {number / cottage_names.size + 1}"
    :museum => "The museum"
    :chapel => "The chapel"
  }
}
