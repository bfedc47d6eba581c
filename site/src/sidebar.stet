// The cards beside the picture.
import icons { Icon }
import ./advice { advice }
import ./gallery { Gallery }
import ./last_press
import ./news { news }
import ./playback
import ./rules/game { homes_wanted, losses_to_abandon }
import ./rules/skeleton { bone_count }
import ./rules/tourism
import ./rules/weather { Season, quarter_of, season_count, weather_in }
import ./toolbar
import ./warnings { warnings }

pub view Sidebar() {
  <aside on.pointerdown={toolbar.hold_hint()}>
    if playback.shown.season == 0 { <Welcome/> }
    <Goals/>
    <Coastguard/>
    if playback.shown.ending() is none {
      <Almanac/>
      <Visitors/>
    }
    <News/>
  </aside>
}

view Welcome() {
  <section id="welcome">
    <h2>"Let the sea do the digging"</h2>
    <p>
      "Storms cut the cliff where the sand is thinnest, and bones fall out. Steer them with barriers, and keep your village out of the way."
    </p>
  </section>
}

view Goals() {
  live homes = playback.shown.village.homes()

  <section id="goals" aria-label="Goals">
    <Gallery/>
    <dl>
      <Figure
        label="Bones collected"
        figure="{playback.shown.collection.bones().size} of {bone_count}"
      />
      <Figure
        label="Homes standing"
        figure={if @homes <= homes_wanted { "{@homes} of {homes_wanted}" } else { "{@homes}" }}
      />
      <Figure
        label="Homes lost ({losses_to_abandon} ends the game)"
        figure="{playback.shown.homes_lost}"
      />
    </dl>
  </section>
}

view Coastguard() {
  <div id="coastguard" role="alert">
    for warning in warnings(playback.shown) {
      <p class="threat"><Icon name={icons.triangle_alert}/>{warning}</p>
    }
  </div>
  if playback.shown.ending() is none and advice(playback.shown) is some(words) {
    <p id="advice"><Icon name={icons.lightbulb}/>{words}</p>
  }
}

view News() {
  live count = last_press.in_the_news.size

  if @count > 0 and playback.passing is none {
    <section id="news" aria-live="polite">
      <h2>
        if @count == 1 { "Last season" } else { "Last {@count} seasons" }
      </h2>
      for i, before in last_press.in_the_news key i {
        <p>
          if @count > 1 { <b>"{quarter_of(before.season).title}: "</b> }
          {news(before).join(" ")}
        </p>
      }
    </section>
  }
}

view Almanac() {
  live now = playback.shown.season
  live shore = playback.shown.shore

  <section id="almanac">
    <h2>"Weather"</h2>
    <ol>
      for season in @now..min(@now + 4, season_count) { <Outlook season={season}/> }
    </ol>
    <p>"{@shore.beaches.sum()} loads of sand are ashore, and {@shore.bank} offshore."</p>
  </section>
}

view Outlook(season: Season) {
  live weather = weather_in(season)

  <li
    tabindex="0"
    data-tip="Brings ashore up to {Int(@weather.supply).with_noun("load", "loads")} of sand"
  >
    <small>"{quarter_of(season).title} "</small>
    <Icon
      name={match @weather {
        :calm => icons.sun
        :squall => icons.cloud_drizzle
        :gale => icons.wind
        :tempest => icons.cloud_lightning
      }}
    />
    <b>"{@weather.title} "</b>
    <small>{Int(@weather.force).with_noun("cut", "cuts")}</small>
    if playback.shown.coast.has_turning_drift {
      heading = playback.shown.coast.heading_in(season)
      <small class="heading" class.west={heading == :west}>" Drifts {heading.name}"</small>
    }
  </li>
}

view Visitors() {
  live trade = playback.shown.trade()

  <section id="visitors">
    <h2>"Visitors " <span>"+{@trade.visitors()} coins"</span></h2>
    <dl>
      <Figure label="For bones on the shore" figure="{@trade.shore_bones}"/>
      <Figure label="For the museum" figure="{@trade.museum_bones}"/>
      <Figure label="For beaches and walks" figure="{@trade.beaches + tourism.walkers}"/>
      <Figure
        label="Beds for them"
        figure="{@trade.beds}"
        is_short={@trade.beds < @trade.interested()}
      />
    </dl>
  </section>
}

view Figure(label: Str, figure: Str, is_short: Bool = false) {
  <div class.short={is_short}><dt>"{label} "</dt><dd>{figure}</dd></div>
}
