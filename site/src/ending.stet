// The dialog that closes the story. It can be put away, to look at the coast that's left.
// A click outside it does nothing, since it can open while someone is still clicking on the coast.
import icons { Icon }
import widgets/dialog
import ./chooser
import ./controls
import ./gallery { Skeleton }
import ./rules/game { Ending, Game, homes_wanted, quick_seasons }
import ./rules/skeleton { bone_count }

pub table headline(ending: Ending) -> Str {
  :won           => "The giant is whole"
  :abandoned     => "The village has emptied"
  :chapel_fallen => "The chapel has fallen"
  :out_of_time   => "Six years have gone by"
}

fn story(game: Game, ending: Ending) -> Text {
  bones = "{game.collection.bones().size} of the {bone_count} bones"
  match ending {
    :won => "Every bone is in its place after {game.season} seasons, and {game.village.homes()} chimneys are smoking on the cliff."
    :abandoned => "With {game.homes_lost} homes lost to the sea, nobody dares to stay. They had collected {bones}."
    :chapel_fallen =>
      "The sea has taken the chapel, and the village has lost heart. They had collected {bones}."
    :out_of_time => {
      share = if game.village.homes() < homes_wanted { "{game.village.homes()} of " } else { "" }
      museum = if game.village.has_museum() { "" } else { " It has no museum." }
      "The village has {bones}, and {share}the {homes_wanted} homes that it hoped for.{museum}"
    }
  }
}

pub view Finale(game: Game, ending: Ending) {
  var is_open = true

  if @is_open {
    <dialog.AlertDialog class="finale" aria-label={headline(ending)} on.close={@is_open = false}>
      <h2>{headline(ending)}</h2>
      <div class="plinth"><Skeleton/></div>
      <p>{story(game, ending)}</p>
      if ending == :won {
        <ul>
          <Star is_earned={true} label="The whole skeleton"/>
          <Star is_earned={game.is_unscathed()} label="No home lost"/>
          <Star is_earned={game.is_quick()} label="Within {quick_seasons} seasons"/>
        </ul>
      }
      <footer>
        <button autofocus on.click={@is_open = false}>"Look at the coast"</button>
        <button
          on.click={
            @is_open = false
            chooser.open()
          }
        >
          "Coasts"
        </button>
        <button class="primary" on.click={controls.start_again()}>"Play again"</button>
      </footer>
    </dialog.AlertDialog>
  }
}

view Star(is_earned: Bool, label: Str) {
  <li class.earned={is_earned}>
    <Icon name={icons.star}/>
    if not is_earned { <span class="sr-only">"Missed: "</span> }
    {label}
  </li>
}
