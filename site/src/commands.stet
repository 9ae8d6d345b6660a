// What the keyboard can do.
import widgets/shortcuts { Command }
import ./session
import ./tools { Tool }

pub type Action = take_up(Tool) | pause | hurry

pub const all: List<Command<Action>> = Tool.all.map(tool => Command {
  id: Action.take_up(tool),
  label: tool.label,
  keys: tool.key,
})
  + [
    Command { id: :pause, label: "Pause", keys: "p" },
    Command { id: :hurry, label: "Fast forward", keys: "f" },
  ]

pub fn run(command: Action) {
  match command {
    :take_up(tool) => session.take_up(tool)
    :pause => session.toggle_pause()
    :hurry => session.toggle_fast()
  }
}
