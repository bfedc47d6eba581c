// The museum's skeleton, with an outline in the place of each bone that hasn't come yet.
import widgets/dialog
import ./picture/anatomy { figure_of }
import ./playback
import ./rules/game { Game }
import ./rules/grid { stretch_name }
import ./rules/skeleton { Bone, bone_count }

type Whereabouts = buried | on_shore | collected

live paths = Bone.all.map(bone => figure_of(bone).path)

fn whereabouts(game: Game, bone: Bone) -> Whereabouts {
  if game.collection.has(bone) { return :collected }
  if bone.is_found(game.cliff) { :on_shore } else { :buried }
}

fn label(game: Game, bone: Bone) -> Text {
  match whereabouts(game, bone) {
    :buried => "Buried at {stretch_name(bone.stretch)}"
    :on_shore => "On the shore at {stretch_name(bone.stretch)}"
    :collected => if game.village.has_museum() { "On show" } else { "In a crate, with no museum" }
  }
}

pub view Skeleton() {
  <svg
    class="skeleton-mount"
    viewBox="0 -8 1004 326"
    role="img"
    aria-label="A plesiosaur, with {playback.shown.collection.bones().size} of its {bone_count} bones"
  >
    for bone in Bone.all {
      <path
        d={@paths[Int(bone)]}
        data-bone={bone.name}
        data-place={whereabouts(playback.shown, bone).name}
      >
        <title>"The {bone.title}"</title>
      </path>
    }
  </svg>
}

// The small skeleton is a button that opens the large one.
pub view Gallery() {
  var is_open = false

  <button class="plain case" aria-label="Visit the museum" on.click={@is_open = true}>
    <Skeleton/>
  </button>
  if @is_open {
    <dialog.Dialog class="hall" aria-label="The museum" on.close={@is_open = false}>
      <header>
        <h2>"The giant of the Fossil Coast"</h2>
        <button on.click={@is_open = false}>"Close"</button>
      </header>
      <div class="case"><Skeleton/></div>
      <ul>
        for bone in Bone.all {
          <li data-place={whereabouts(playback.shown, bone).name}>
            <span>"{bone.title} "</span>
            <small>{label(playback.shown, bone)}</small>
          </li>
        }
      </ul>
    </dialog.Dialog>
  }
}
