// The keyboard's shortcuts.
import widgets/shortcuts { Command }
import ./controls
import ./tool { Tool, tools }

pub type Action = choose(Tool) | pause | hurry | rivers | pressure | traps | help

pub const all: List<Command<Action>> = List.filled_by(tools.size, k => Command {
  id: Action.choose(tools[k]),
  label: tools[k].label(),
  keys: "{k + 1}",
})
  + [
    Command { id: :pause, label: "Pause or play", keys: "p" },
    Command { id: :hurry, label: "Fast or steady", keys: "f" },
    Command { id: :rivers, label: "Rivers", keys: "r" },
    Command { id: :pressure, label: "Pressure", keys: "s" },
    Command { id: :traps, label: "Traps", keys: "t" },
    Command { id: :help, label: "Help", keys: "?" },
  ]

var listener = shortcuts.Listener()

pub fn press(event: KeyEvent) {
  // A key that's held would flip its switch back and forth.
  if event.repeat { return }
  chosen = @listener.press(event, all) else return
  match chosen {
    :choose(tool) => controls.choose_tool(tool)
    :pause => controls.choose_pace(if controls.pace == :paused { :steady } else { :paused })
    :hurry => controls.choose_pace(if controls.pace == :fast { :steady } else { :fast })
    :rivers => controls.toggle_rivers()
    :pressure => controls.toggle_pressure()
    :traps => controls.toggle_traps()
    :help => controls.toggle_help()
  }
}
