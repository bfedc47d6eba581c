// The buried plesiosaur, and the museum's collection of its bones. It lies with its tail to the
// west and its right side to the sea.
import ./cliff { Cliff }
import ./grid { Marks, Plot, Row, Stretch }

pub table Bone      | stretch: Stretch | row: Row | title: Str {
  tail_tip          | 0                | 3        | "tip of the tail"
  tail_root         | 1                | 2        | "root of the tail"
  tail_middle       | 1                | 3        | "middle of the tail"
  right_hind_paddle | 2                | 0        | "right hind paddle"
  right_thigh       | 2                | 1        | "right thigh"
  hips              | 2                | 2        | "hips"
  left_thigh        | 2                | 3        | "left thigh"
  left_hind_paddle  | 2                | 4        | "left hind paddle"
  right_rear_ribs   | 3                | 1        | "right rear ribs"
  lower_back        | 3                | 2        | "lower back"
  left_rear_ribs    | 3                | 3        | "left rear ribs"
  right_front_ribs  | 4                | 1        | "right front ribs"
  upper_back        | 4                | 2        | "upper back"
  left_front_ribs   | 4                | 3        | "left front ribs"
  right_fore_paddle | 5                | 0        | "right fore paddle"
  right_arm         | 5                | 1        | "right arm"
  shoulders         | 5                | 2        | "shoulders"
  left_arm          | 5                | 3        | "left arm"
  left_fore_paddle  | 5                | 4        | "left fore paddle"
  neck_base         | 6                | 2        | "base of the neck"
  lower_neck        | 7                | 2        | "lower neck"
  neck_middle       | 7                | 3        | "middle of the neck"
  upper_neck        | 8                | 3        | "upper neck"
  jaw               | 9                | 2        | "jaw"
  skull             | 9                | 3        | "skull"
}

pub const bone_count = Bone.all.size

// No two bones lie under the same plot.
claim every a: Bone {
  every b: Bone { a == b or a.plot() != b.plot() }
}

pub fn Bone.plot(self) -> Plot { Plot { stretch: @stretch, row: @row } }

pub fn bone_under(plot: Plot) -> Bone? { Bone.all.first_where(bone => bone.plot() == plot) }

// A bone is found when the plot above it falls. The land never comes back, so that happens once.
pub fn Bone.is_found(self, cliff: Cliff) -> Bool {
  claim result == (@row < cliff.edges[@stretch])

  not cliff.has_land(@plot())
}

pub fn buried_in(cliff: Cliff, stretch: Stretch) -> Int {
  Bone.all.count(bone => bone.stretch == stretch and not bone.is_found(cliff))
}

// The museum has one place for each bone, and nothing else can fill it.
pub type Collection { is_filled: [Bool; bone_count] }

pub fn Collection.new() -> Collection {
  claim every bone: Bone { not result.has(bone) }

  Collection { is_filled: [false; bone_count] }
}

pub fn Collection.has(self, bone: Bone) -> Bool { @is_filled[Int(bone)] }

pub fn Collection.bones(self) -> List<Bone> {
  claim every bone: Bone { result.has(bone) == @has(bone) }
  claim (result.size == 25) == every bone: Bone { @has(bone) }

  Bone.all.filter(bone => @has(bone))
}

// The bones that have been found, and are still out on the shore.
pub fn Collection.waiting(self, cliff: Cliff) -> List<Bone> {
  Bone.all.filter(bone => bone.is_found(cliff) and not @has(bone))
}

// Brings in every bone that has been found on a stretch that people can reach.
pub fn Collection.gather(edit self, cliff: Cliff, reach: Marks) {
  claim every bone: Bone {
    @has(bone) == (old @has(bone) or (bone.is_found(cliff) and reach[bone.stretch]))
  }

  for bone in Bone.all {
    if bone.is_found(cliff) and reach[bone.stretch] { @is_filled[Int(bone)] = true }
  }
}
