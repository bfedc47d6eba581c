import icons { Icon }
import widgets/dialog
import widgets/shortcuts
import ./keys
import ./rules/cliff { wide_beach }
import ./rules/coasts { Coast }
import ./rules/game { homes_wanted, losses_to_abandon }
import ./rules/shore { barrier_capacity, total_sand }
import ./rules/skeleton { bone_count }
import ./rules/tourism { beds_inland, beds_with_view, visitors_per_bone_showing }
import ./rules/weather { season_count }
import ./saves

pub view Help() {
  var is_open = false

  <button class="ghost" on.click={@is_open = true}>
    <Icon name={icons.book_open}/><span class="words">"How to play"</span>
  </button>
  if @is_open {
    <dialog.Dialog class="help" aria-label="How to play" on.close={@is_open = false}>
      <header>
        <h2>"How to play"</h2>
        <button on.click={@is_open = false}>"Close"</button>
      </header>
      <p class="aim">
        "A plesiosaur lies under the turf, and only the sea can dig it out. "
        "You have {season_count} seasons to get all {bone_count} bones into a museum, with {homes_wanted} homes standing and no building on cracked ground. "
        "Cracks from the last season's storm don't count. "
        "Lose {losses_to_abandon} homes and the villagers leave."
        if saves.chosen.has_chapel {
          " At {saves.chosen.title}, the chapel has to stay standing too."
        }
      </p>
      <Rules coast={saves.chosen}/>
      <h3>"Reading the coast"</h3>
      <p>
        "Under each stretch are its loads of sand, now and when the storm comes, and the bones still buried there. "
        "A dashed line shows how wide a beach will be."
      </p>
      <h3>"Wait out the year"</h3>
      <p>
        "This ends seasons one after another, up to the next spring. It costs nothing, and can't be undone. "
        "It stops early at any new warning, so no building falls unannounced."
      </p>
      <h3>"Keys"</h3>
      <p>"On the coast, the arrow keys choose a plot and Enter uses the tool."</p>
      <shortcuts.Sheet class="keys" commands={keys.commands}/>
    </dialog.Dialog>
  }
}

view OwnRules(coast: Coast) {
  if coast.has_chapel {
    <section>
      <h3>"The chapel mustn't fall"</h3>
      <p>
        "It stands at Crab Hole, and isn't a home. It can't be moved, so a crack dooms it, and when it falls the game is lost. "
        "A notice tells you when this season's storm will crack its ground. Get more sand onto Crab Hole, or draw the storm elsewhere."
      </p>
    </section>
  }
  if coast.has_turning_drift {
    <section>
      <h3>"The drift turns"</h3>
      <p>
        "In autumn and winter the sand drifts west. The bank then feeds East Head, and a barrier starves the stretch to its west. "
        "The weather gives each season's direction, and so do the arrows on the water."
      </p>
    </section>
  }
  if coast.has_one_barrier {
    <section>
      <h3>"One barrier"</h3>
      <p>"There's timber for only one barrier. Take it down before you build another."</p>
    </section>
  }
}

view Rules(coast: Coast) {
  <div class="rules">
    <OwnRules coast={coast}/>
    <section>
      <h3>
        "Sand drifts east" if coast.has_turning_drift { " in spring and summer" }
      </h3>
      <p>
        "Each season a beach passes on half of its sand. A barrier holds {barrier_capacity} loads, and nothing lands on the next beach. "
        "Click a barrier again to take it down. There are always {total_sand} loads, counting the bank offshore."
      </p>
    </section>
    <section>
      <h3>"Storms cut thin beaches"</h3>
      <p>
        "A storm cuts behind the thinnest beaches first, and a tie goes to the headland. {wide_beach} loads shield a cliff. "
        "The yellow signs show where it will strike, so point with a barrier and watch them move."
      </p>
    </section>
    <section>
      <h3>"Cracked ground falls"</h3>
      <p>
        "A cut cracks one plot, which falls a season later with its steps and whatever stands on it. "
        "No sand can save it by then, but you have that turn to move a home. The fall uncovers the bone beneath."
      </p>
    </section>
    <section>
      <h3>"Visitors pay for it all"</h3>
      <p>
        "Within reach of steps, a bone draws {visitors_per_bone_showing} visitors and a wide beach draws 1. The museum then takes the bone in, where it draws 1 for good. "
        "Each spends a coin if there's a bed. A cottage has {beds_inland}, or {beds_with_view} in the two rows nearest the brink."
      </p>
    </section>
  </div>
}
