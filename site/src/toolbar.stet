import icons { Icon }
import ./bulletin
import ./controls
import ./session
import ./tools { Tool }

pub view Toolbar() {
  <p id="hint" role="status" class.refused={controls.hint.is_refusal}>{controls.hint.text}</p>
  <div class="toolbar">
    <div class="tools" role="group" aria-label="Tools">
      for tool in Tool.all { <ToolButton tool={tool}/> }
    </div>
    <button class="ghost" disabled={not session.can_undo} on.click={controls.undo()}>
      <Icon name={icons.undo_2}/>
      "Undo"
    </button>
    <div class="seasons"><EndSeason/><WaitOutTheYear/></div>
  </div>
}

// A double click is one press, however slow the player's system lets one be.
fn is_first_click(event: PointerEvent) -> Bool { event.click_count <= 1 }

// The button counts the warnings, since in a small window they and the red signs can be out of
// sight.
view EndSeason() {
  live toll = bulletin.toll(session.shown)

  <button
    class="primary"
    aria-label="End season"
    aria-description={@toll}
    aria-busy={session.pass.running}
    disabled={session.game.ending() is not none}
    on.click={if is_first_click(event) { controls.end_season() }}
  >
    "End season"
    if @toll is some(toll) { <small class="toll">{toll}</small> }
  </button>
}

view WaitOutTheYear() {
  <button
    class="wait"
    aria-description={bulletin.toll(session.shown)}
    aria-busy={session.pass.running}
    disabled={session.game.ending() is not none}
    on.click={if is_first_click(event) { controls.wait_out_the_year() }}
  >
    "Wait out the year"
  </button>
}

view ToolButton(tool: Tool) {
  <button
    aria-label={tool.title}
    aria-description="{tool.price} coins"
    aria-pressed={controls.tool == tool}
    class.too-dear={tool.price > session.game.coins}
    disabled={not tool.is_available(session.game)}
    on.click={
      controls.look_away()
      controls.choose(tool)
    }
  >
    <Icon
      name={match tool {
        :move => icons.move
        :barrier => icons.fence
        :steps => icons.footprints
        :cottage => icons.house
        :museum => icons.landmark
      }}
    />
    <span>{tool.title}<small>"{tool.price} coins"</small></span>
  </button>
}
