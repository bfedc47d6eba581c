// The sand, and how it drifts from west to east. What leaves the east end settles on a bank
// offshore, and that bank feeds the west end. A drift to the west is the same, seen in a mirror.
import ./grid { Marks, Stretch, stretch_count }

pub const total_sand = 48

// A barrier holds this many loads, and any more spill round its tip.
pub const barrier_capacity = 6

pub type Loads = Int where 0 <= it <= total_sand
pub type Beaches = [Loads; stretch_count]

// The way that the sand drifts.
pub type Heading = east | west

pub fn Heading.opposite(self) -> Heading {
  if self == :east { :west } else { :east }
}

pub type Shore { pub readonly beaches: Beaches, pub readonly bank: Loads }
  // Sand is never made or lost.
  claim @beaches.sum() + @bank == 48

pub fn Shore.new() -> Shore { Shore { beaches: [4, 5, 2, 3, 5, 2, 4, 5, 4, 4], bank: 10 } }

// The stretch that a barrier here would starve, unless the coast ends first.
pub fn lee_of(stretch: Stretch, heading: Heading) -> Stretch? {
  Stretch.of(if heading == :east { stretch + 1 } else { stretch - 1 })
}

// Whether the stretch lies just beyond a barrier, where no sand can land.
pub fn is_starved(barriers: Marks, stretch: Stretch, heading: Heading) -> Bool {
  lee_of(stretch, heading.opposite()) is some(source) and barriers[source]
}

fn mirrored<T: Copy>(row: [T; stretch_count]) -> [T; stretch_count] {
  claim every stretch in 0..stretch_count { identical(result[stretch], row[9 - stretch]) }

  [row[9], row[8], row[7], row[6], row[5], row[4], row[3], row[2], row[1], row[0]]
}

fn Shore.mirrored(self) -> Shore {
  claim result.beaches == mirrored(@beaches) and result.bank == @bank

  Shore { beaches: mirrored(@beaches), bank: @bank }
}

// A barrier keeps its own beach's sand, as far as it can hold it. This rule and the next spell out
// README.md's numbers, so that a slip in a constant can't change them too.
spec fn barriers_keep_their_sand(barriers: Marks, before: Beaches, after: Beaches) -> Bool {
  every stretch in 0..stretch_count {
    if barriers[stretch] { min(before[stretch], 6) <= after[stretch] <= 6 }
  }
}

// The next beach gets nothing, and loses half of what it has unless it has a barrier too.
spec fn barriers_starve_the_next(barriers: Marks, before: Beaches, after: Beaches) -> Bool {
  every stretch in 1..stretch_count {
    if barriers[stretch - 1] {
      after[stretch]
        == if barriers[stretch] { min(before[stretch], 6) } else { before[stretch] / 2 }
    }
  }
}

// Only a barrier starves a beach. With none on it or on the two to its west, a beach gets the half
// that its neighbor gave up, and the first gets what the bank supplies.
spec fn sand_drifts_east(barriers: Marks, supply: Loads, before: Shore, after: Shore) -> Bool {
  every stretch in 0..stretch_count {
    if not barriers[max(stretch - 2, 0)..stretch + 1].has(true) {
      after.beaches[stretch]
        == before.beaches[stretch] / 2
          + if stretch == 0 {
            min(supply, before.bank)
          } else {
            (before.beaches[stretch - 1] + 1) / 2
          }
    }
  }
}

// Sand stops at the first beach that can take it. So all that goes on east from an open beach is
// the half that it gave up, and nothing at all gets past a barrier that has room.
spec fn sand_lands_where_it_can(
  barriers: Marks,
  supply: Loads,
  before: Shore,
  after: Shore,
) -> Bool {
  every stretch in 0..stretch_count {
    gone_east = min(supply, before.bank)
      + before.beaches[..stretch + 1].sum()
      - after.beaches[..stretch + 1].sum()
    if stretch == 0 or not barriers[stretch - 1] {
      if barriers[stretch] {
        gone_east == 0 or (gone_east > 0 and after.beaches[stretch] == 6)
      } else {
        gone_east == (before.beaches[stretch] + 1) / 2
      }
    }
  }
}

spec fn has_drifted_east(barriers: Marks, supply: Loads, before: Shore, after: Shore) -> Bool {
  barriers_keep_their_sand(barriers, before.beaches, after.beaches)
    and barriers_starve_the_next(barriers, before.beaches, after.beaches)
    and sand_drifts_east(barriers, supply, before, after)
    and sand_lands_where_it_can(barriers, supply, before, after)
}

// All four of those rules, which hold in a mirror when the sand drifts west.
pub spec fn has_drifted(
  heading: Heading,
  barriers: Marks,
  supply: Loads,
  before: Shore,
  after: Shore,
) -> Bool {
  match heading {
    :east => has_drifted_east(barriers, supply, before, after)
    :west => has_drifted_east(mirrored(barriers), supply, before.mirrored(), after.mirrored())
  }
}

// Moves the sand for one season, in which the bank gives up to `supply` loads.
pub fn Shore.drift(edit self, barriers: Marks, supply: Loads, heading: Heading = :east) {
  claim has_drifted(heading, barriers, supply, old self, self)

  // The beach that a hint says is starved never gains a load.
  claim every stretch in 0..stretch_count {
    if barriers[stretch] and lee_of(stretch, heading) is some(lee) {
      @beaches[lee] <= old @beaches[lee]
    }
  }

  if heading == :east { return @drift_east(barriers, supply) }
  var image = @mirrored()
  image.drift_east(mirrored(barriers), supply)
  self = image.mirrored()
}

// An open beach passes on half of what it had, rounded up. Sand that can't land on a starved beach
// goes on to the next.
fn Shore.drift_east(edit self, barriers: Marks, supply: Loads) {
  claim barriers_keep_their_sand(barriers, old @beaches, @beaches)
  claim barriers_starve_the_next(barriers, old @beaches, @beaches)
  claim sand_drifts_east(barriers, supply, old self, self)
  claim sand_lands_where_it_can(barriers, supply, old self, self)

  var afloat: Int = min(supply, @bank)
  @bank -= afloat
  for stretch in 0..stretch_count {
    had = @beaches[stretch]
    landing = if is_starved(barriers, stretch, :east) { 0 } else { afloat }
    kept = if barriers[stretch] { min(had + landing, barrier_capacity) } else { had / 2 + landing }
    @beaches[stretch] = kept
    afloat += had - kept
  }

  @bank += afloat
}
