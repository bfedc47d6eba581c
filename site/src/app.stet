import icons { Icon }
import widgets/tooltips { Tooltips }
import ./coast { Coast }
import ./gauges { Gauges }
import ./rules/weather { season_count, season_name }
import ./session
import ./sidebar { Sidebar }
import ./toolbar { Toolbar }

view Page() {
  <div class="game dark">
    <Masthead/>
    <main>
      <div class="stage" role="application" aria-label="The village"><Coast/><Gauges/></div>
      <Toolbar/>
    </main>
    <Sidebar/>
    <Tooltips/>
  </div>
}

view Masthead() {
  live seasons_left = season_count - session.shown.season

  <header class="masthead">
    <h1>"The Retreating Fossil Coast"</h1>
    <p id="date">
      <strong>{season_name(min(session.shown.season, season_count - 1))}</strong>
      <small>" {@seasons_left.with_noun("season", "seasons")} left"</small>
    </p>
    <p id="coins"><Icon name={icons.coins}/>{session.shown.coins.with_noun("coin", "coins")}</p>
  </header>
}
