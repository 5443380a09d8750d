// The keyboard's shortcuts.
import widgets/shortcuts { Command }
import ./session
import ./tools { Tool }

pub type Action = choose(Tool) | pause | next_lesson | step_back | step_forward | now

pub live commands: List<Command<Action>> = tool_commands() + [
  Command { id: Action.pause, label: "Pause or play", keys: "p" },
  Command { id: Action.next_lesson, label: "Next lesson of the tour", keys: "n" },
  Command { id: Action.step_back, label: "Step back", keys: "," },
  Command { id: Action.step_forward, label: "Step forward", keys: "." },
  Command { id: Action.now, label: "Now", keys: "end" },
]

var listener = shortcuts.Listener()

fn tool_commands() -> List<Command<Action>> {
  Tool.all.map(tool => Command { id: Action.choose(tool), label: tool.label, keys: tool.keys })
}

pub fn press(event: KeyEvent) {
  wanted = @listener.press(event, @commands) else return
  match wanted {
    :choose(tool) => session.choose(tool)
    :pause => session.toggle_pause()
    :next_lesson => session.skip_lesson()
    :step_back => session.step_back()
    :step_forward => session.step_forward()
    :now => session.return_to_present()
  }
}
