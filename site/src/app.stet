import icons { Icon }
import widgets/dialog
import ./alarm { Alarm, TipsClearOfAlarm }
import ./chooser { Chooser }
import ./coast { Coast }
import ./controls
import ./ending { Finale }
import ./gauges { Gauges }
import ./help { Help }
import ./keys
import ./playback
import ./rules/weather { season_count, season_name }
import ./saves
import ./session
import ./sidebar { Sidebar }
import ./toolbar { Toolbar }

view Page() {
  <div class="game dark" on.keydown={keys.press(event)}>
    <Masthead/>
    <Alarm/>
    <main>
      <div id="stage" role="application" aria-label="The village">
        <Coast/><Gauges/>
      </div>
      <small class="swipe">"Swipe sideways for the rest of the coast."</small>
      <Toolbar/>
    </main>
    <Sidebar/>
    if playback.shown.ending() is some(ending) {
      <Finale key={playback.shown.coast} game={playback.shown} ending={ending}/>
    }
    <Chooser/>
    <dialog.ConfirmDialog/>
    <TipsClearOfAlarm/>
  </div>
}

action ask_to_start_again() {
  skip if running

  coast = saves.chosen
  is_sure = session.game.ending() is not none
    or await dialog.confirm(
      "Start a new game?",
      detail: "This village will be lost.",
      accept: "Start again",
      is_destructive: true,
    )

  // Another tab may have chosen another coast while the question was open.
  if is_sure and saves.chosen == coast { controls.start_again() }
}

view Masthead() {
  live seasons_left = season_count - playback.shown.season

  <header class="masthead">
    <h1>"The Retreating Fossil Coast"</h1>
    <div class="place">
      <p id="coast-name">{playback.shown.coast.title}</p>
      <button class="ghost" on.click={chooser.open()}><Icon name={icons.map}/>"Coasts"</button>
    </div>
    <p id="date">
      <strong>{season_name(min(playback.shown.season, season_count - 1))}</strong>
      <small>" {@seasons_left.with_noun("season", "seasons")} left"</small>
    </p>
    <p id="coins"><Icon name={icons.coins}/>{playback.shown.coins.with_noun("coin", "coins")}</p>
    <Help/>
    <button class="ghost" disabled={not session.has_begun} on.click={ask_to_start_again()}>
      <Icon name={icons.rotate_ccw}/>
      <span class="words">"New game"</span>
    </button>
  </header>
}
