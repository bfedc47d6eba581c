// The list of coasts, which opens from the masthead and from the end of a game.
import icons { Icon }
import widgets/dialog
import ./ending { headline }
import ./rules/coasts { Coast }
import ./rules/weather { season_name }
import ./saves

var is_open = false

pub fn open() { @is_open = true }

fn rules_of(coast: Coast) -> Text {
  var rules = List<Text>()
  if coast.has_chapel { rules.push("The chapel can't be moved, and mustn't fall.") }
  if coast.has_turning_drift { rules.push("In autumn and winter the sand drifts west.") }
  if coast.has_one_barrier { rules.push("There's timber for only one barrier.") }
  if rules.is_empty() { "The place to start, with no rules of its own." } else { rules.join(" ") }
}

pub view Chooser() {
  if @is_open {
    <dialog.Dialog class="chooser" aria-label="Choose a coast" on.close={@is_open = false}>
      <header>
        <h2>"Choose a coast"</h2>
        <button on.click={@is_open = false}>"Close"</button>
      </header>
      <ul>
        for coast in Coast.all { <Choice coast={coast}/> }
      </ul>
    </dialog.Dialog>
  }
}

view Choice(coast: Coast) {
  live game = saves.game_on(coast)

  <li>
    <button
      class="plain"
      aria-label={coast.title}
      aria-describedby="about-{coast.name}"
      aria-current={coast == saves.chosen}
      on.click={
        saves.choose(coast)
        @is_open = false
      }
    >
      <strong>{coast.title}</strong>
      <span id="about-{coast.name}" class="about">
        <span class="own-rules">"{rules_of(coast)} "</span>
        <span class="standing">
          if @game.ending() is some(ending) {
            {headline(ending)}
          } else {
            {season_name(@game.season)}
          }
        </span>
        " "
        if saves.bests.on(coast) is some(score) {
          <span class="best won"><Icon name={icons.star}/>{score.in_words()}</span>
        } else {
          <span class="best">"Not won yet"</span>
        }
      </span>
    </button>
  </li>
}
