// The four puzzles. A save is only its moves, so a change here would rewrite games in progress.
import json { Json }
import ./cliff { Edge }
import ./grid { Plot, stretch_count }
import ./shore { Heading }
import ./weather { Season, quarter_of }

pub table Coast | title: Str       | has_turning_drift: Bool | has_one_barrier: Bool | has_chapel: Bool {
  fossil_cliffs | "Fossil Cliffs"  | false                   | false                 | false
  chapel_bay    | "Chapel Bay"     | false                   | false                 | true
  turning_sands | "Turning Sands"  | true                    | false                 | false
  wreckers_cove | "Wreckers' Cove" | true                    | true                  | true
}

pub Coast is Json

// At Crab Hole, just behind the base of the neck.
pub const chapel_plot = Plot { stretch: 6, row: 3 }

// The rows that are gone when a game begins, from the west.
pub fn Coast.first_edges(self) -> [Edge; stretch_count] {
  match self {
    :fossil_cliffs => [3, 2, 0, 1, 1, 1, 2, 2, 3, 2]
    :chapel_bay => [1, 1, 0, 2, 0, 1, 2, 3, 3, 1]
    :turning_sands => [3, 1, 0, 2, 2, 1, 2, 1, 2, 0]
    :wreckers_cove => [1, 2, 0, 1, 0, 2, 1, 3, 2, 2]
  }
}

pub fn Coast.heading_in(self, season: Season) -> Heading {
  claim (result == :west) == (self is :turning_sands | :wreckers_cove and season % 4 >= 2)

  if @has_turning_drift and quarter_of(season) is :autumn | :winter { :west } else { :east }
}
