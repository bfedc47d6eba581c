// The four puzzles. A save is only its moves, so a change here would rewrite games in progress.
import ./cliff { Edge }
import ./grid { stretch_count }

pub table Coast | title: Str {
  fossil_cliffs | "Fossil Cliffs"
  chapel_bay    | "Chapel Bay"
  turning_sands | "Turning Sands"
  wreckers_cove | "Wreckers' Cove"
}

// The rows that are gone when a game begins, from the west.
pub fn Coast.first_edges(self) -> [Edge; stretch_count] {
  match self {
    :fossil_cliffs => [3, 2, 0, 1, 1, 1, 2, 2, 3, 2]
    :chapel_bay => [1, 1, 0, 2, 0, 1, 2, 3, 3, 1]
    :turning_sands => [3, 1, 0, 2, 2, 1, 2, 1, 2, 0]
    :wreckers_cove => [1, 2, 0, 1, 0, 2, 1, 3, 2, 2]
  }
}
