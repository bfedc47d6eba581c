// The keyboard's shortcuts. The help dialog lists them from here.
import widgets/shortcuts { Command, Listener }
import ./controls
import ./one_press { is_first_stroke }
import ./tools { Tool }

pub type Shortcut = choose(Tool) | put_down | undo | end_season | wait

pub live commands: List<Command<Shortcut>> = Tool.all.map(tool => {
  Command { id: Shortcut.choose(tool), label: tool.title, keys: "{Int(tool) + 1}" }
})
  + [
    Command { id: Shortcut.put_down, label: "Put the tool down", keys: "escape" },
    Command { id: Shortcut.undo, label: "Undo", keys: "mod+z" },
    Command { id: Shortcut.end_season, label: "End season", keys: "e" },
    Command { id: Shortcut.wait, label: "Wait out the year", keys: "w" },
  ]

var listener = Listener()

pub fn press(event: KeyEvent) {
  if not is_first_stroke(event) { return }
  shortcut = @listener.press(event, @commands) else return
  match shortcut {
    :choose(tool) => controls.choose(tool)
    :put_down => controls.choose(:move)
    :undo => controls.undo()
    :end_season => controls.end_season()
    :wait => controls.wait_out_the_year()
  }
}
