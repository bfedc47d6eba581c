// The news of a season that has ended.
import ./rules/game { Game }
import ./rules/grid { stretch_count, stretch_name }
import ./rules/skeleton { Bone }

// What happened in the season that began as `before`, with the worst first.
pub fn news(before: Game) -> List<Text> {
  after = before.after(:end_season) else return []
  var lines =
    before.village.threatened(before.cliff).map(building => "{building.title()} fell into the sea.")

  lost_steps = places(
    List.filled_by(stretch_count, it => before.village.steps[it] and not after.village.steps[it])
  )
  if not lost_steps.is_empty() { lines.push("The steps fell at {lost_steps}.") }

  found = Bone.all.filter(bone => bone.is_found(after.cliff) and not bone.is_found(before.cliff))
  if not found.is_empty() {
    lines.push("Uncovered: the {in_words(found.map(bone => bone.title))}.")
  }

  shelved = after.collection.bones().size - before.collection.bones().size
  if shelved > 0 {
    lines.push("The museum took in {shelved.with_noun("bone", "bones")}.")
  }

  cut = places(after.cliff.cracks)
  if not cut.is_empty() { lines.push("The storm cracked {cut}.") }

  lines + ["Visitors spent {(after.coins - before.coins).with_noun("coin", "coins")}."]
}

fn places(marks: [Bool]) -> Text {
  var names = List<Text>()
  for stretch in 0..stretch_count {
    if marks[stretch] { names.push(stretch_name(stretch)) }
  }

  in_words(names)
}

fn in_words(items: [Text]) -> Text {
  if items.size < 2 { return items.join("") }
  "{items[..items.size - 1].join(", ")} and {items[items.size - 1]}"
}
