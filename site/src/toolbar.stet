import icons { Icon }
import ./controls { Hint }
import ./one_press { is_first_click }
import ./playback
import ./session
import ./tools { Tool }
import ./warnings

// A finger's click comes within this long of its lifting, if it comes at all.
const click_delay = 500ms

var held_hint: Hint? = none

live hint = @held_hint else controls.hint

// A hint with more lines or fewer moves every button below it, so it waits until a press is over.
pub action hold_hint() {
  restart if running

  @held_hint = @hint
  await Window.wait_for(["pointerup", "pointercancel", "contextmenu"])
  await race(() => await Window.wait_for(["click"]), () => await sleep(click_delay))
  @held_hint = none
}

pub view Toolbar() {
  <p id="hint" role="status" class.refused={@hint.is_refusal}>{@hint.text}</p>
  <div class="toolbar" on.pointerdown={hold_hint()}>
    <div class="tools" role="group" aria-label="Tools">
      for tool in Tool.all { <ToolButton tool={tool}/> }
    </div>
    <button class="ghost" disabled={not session.can_undo} on.click={controls.undo()}>
      <Icon name={icons.undo_2}/>
      "Undo"
    </button>
    <div class="seasons"><EndSeason/><WaitOutTheYear/></div>
  </div>
}

// The button counts the warnings, since in a small window they and the red signs can be out of
// sight.
view EndSeason() {
  live toll = warnings.toll(playback.shown)

  <button
    class="primary"
    aria-label="End season"
    aria-description={@toll}
    aria-busy={one_press.pass.running}
    disabled={session.game.ending() is not none}
    on.click={if is_first_click(event) { controls.end_season() }}
  >
    "End season"
    if @toll is some(toll) { <small class="toll">{toll}</small> }
  </button>
}

view WaitOutTheYear() {
  <button
    class="wait"
    aria-description={warnings.toll(playback.shown)}
    aria-busy={one_press.pass.running}
    disabled={session.game.ending() is not none}
    on.click={if is_first_click(event) { controls.wait_out_the_year() }}
  >
    "Wait out the year"
  </button>
}

view ToolButton(tool: Tool) {
  <button
    aria-label={tool.title}
    aria-description="{tool.price} coins"
    aria-pressed={controls.tool == tool}
    class.too-dear={tool.price > session.game.coins}
    disabled={not tool.is_available(session.game)}
    on.click={
      controls.look_away()
      controls.choose(tool)
    }
  >
    <Icon
      name={match tool {
        :move => icons.move
        :barrier => icons.fence
        :steps => icons.footprints
        :cottage => icons.house
        :museum => icons.landmark
      }}
    />
    <span>{tool.title}<small>"{tool.price} coins"</small></span>
  </button>
}
