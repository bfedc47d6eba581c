// The cliff. A storm cuts into its foot and cracks it, and what's cracked falls a season later.
import ./coasts { Coast }
import ./grid { Marks, Plot, Stretch, no_marks, row_count, stretch_count }
import ./shore { Beaches }

// No storm gets over a beach of this many loads.
pub const wide_beach = 4

// How many of a stretch's rows are gone, which is also the row that's now at the brink.
pub type Edge = Int where 0 <= it <= row_count

pub type Cliff { pub readonly edges: [Edge; stretch_count], pub readonly cracks: Marks }
  // Bedrock never cracks.
  claim every stretch in 0..stretch_count {
    if @cracks[stretch] { @edges[stretch] < row_count }
  }

// Seal Point starts out cracked, so that the first season has a fall.
pub fn Cliff.new(coast: Coast) -> Cliff {
  var cracks = no_marks
  cracks[2] = true
  Cliff { edges: coast.first_edges(), cracks }
}

pub fn Cliff.has_land(self, plot: Plot) -> Bool { plot.row >= @edges[plot.stretch] }

pub fn Cliff.is_cracked(self, plot: Plot) -> Bool {
  @cracks[plot.stretch] and plot.row == @edges[plot.stretch]
}

// Each cracked stretch loses its front row, and no other loses anything.
pub fn Cliff.fall(edit self) {
  claim every stretch in 0..stretch_count {
    @edges[stretch] == old @edges[stretch] + (if old @cracks[stretch] { 1 } else { 0 })
  }

  claim @cracks == no_marks

  for stretch in 0..stretch_count {
    if @cracks[stretch] {
      @cracks[stretch] = false
      @edges[stretch] += 1
    }
  }
}

// Whether a storm could still cut this stretch.
pub fn Cliff.is_exposed(self, beaches: Beaches, stretch: Stretch) -> Bool {
  beaches[stretch] < wide_beach and @edges[stretch] < row_count and not @cracks[stretch]
}

// The exposed stretch with the least sand. A tie goes to the one that juts out furthest, and then
// to the westernmost.
fn Cliff.weakest(self, beaches: Beaches) -> Stretch? {
  claim if result is some(found) { @is_exposed(beaches, found) }
  claim every other in 0..stretch_count {
    if @is_exposed(beaches, other) {
      result is some(found)
        and (beaches[found], @edges[found], found) <= (beaches[other], @edges[other], other)
    }
  }

  var weakest: Stretch? = none
  for stretch in 0..stretch_count {
    if not @is_exposed(beaches, stretch) { continue }
    best = weakest else stretch
    is_weaker = (beaches[stretch], @edges[stretch]) < (beaches[best], @edges[best])
    weakest = if is_weaker { stretch } else { best }
  }

  weakest
}

// Four loads shield a cliff, and no cliff is cut while a weaker one is spared, unless that one is
// bedrock. The weaker has less sand, or else juts out further, or else lies to the west.
pub spec fn Cliff.is_cut_weakest_first(self, beaches: Beaches) -> Bool {
  every cut in 0..stretch_count {
    if @cracks[cut] {
      beaches[cut] < 4 and every spared in 0..stretch_count {
        if not @cracks[spared] and @edges[spared] < row_count {
          (beaches[cut], @edges[cut], cut) < (beaches[spared], @edges[spared], spared)
        }
      }
    }
  }
}

// A storm makes as many cuts as its force, or fewer if there's nothing left for it to reach.
pub spec fn Cliff.is_cut_in_full(self, beaches: Beaches, force: u8) -> Bool {
  cuts = @cracks.count(is_cut => is_cut)
  cuts == force
    or (cuts < force and every spared in 0..stretch_count {
      @cracks[spared] or beaches[spared] >= 4 or @edges[spared] == row_count
    })
}

// A storm cracks up to `force` stretches, beginning with the least protected.
pub fn Cliff.suffer_storm(edit self, beaches: Beaches, force: u8) {
  proved require @cracks == no_marks
  claim @edges == old @edges
  claim @is_cut_weakest_first(beaches)
  claim @is_cut_in_full(beaches, force)

  for done in 0..force {
    invariant @edges == old @edges and @cracks.count(is_cut => is_cut) == done

    stretch = @weakest(beaches) else return
    @cracks[stretch] = true
  }
}
