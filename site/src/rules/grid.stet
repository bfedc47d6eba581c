// The coast is a grid. Its columns are stretches, counted from the west, and its rows are counted
// inland from the furthest that the land ever reached. Behind the last row is bedrock.
import json { Json }

pub const stretch_count = 10
pub const row_count = 7

pub type Stretch = Int where 0 <= it < stretch_count
pub type Row = Int where 0 <= it < row_count
pub data Plot is Json { stretch: Stretch, row: Row }

pub const all_plots: List<Plot> = List.filled_by(stretch_count * row_count, i => Plot {
  stretch: i / row_count,
  row: i % row_count,
})

expect all_plots.size == 70 and Set.of(all_plots).size == 70

// Says for each stretch whether it has something, such as a barrier or a crack.
pub type Marks = [Bool; stretch_count]

pub const no_marks: Marks = [false; stretch_count]

pub table stretch_name(stretch: Stretch) -> Str {
  0    => "West Ness"
  1    => "Gull Ledge"
  2    => "Seal Point"
  3    => "Blue Lias"
  4    => "Black Ven"
  5    => "Old Nab"
  6    => "Crab Hole"
  7    => "Long Ebb"
  8    => "Mary's Gap"
  else => "East Head"
}
