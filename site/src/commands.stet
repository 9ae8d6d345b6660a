// What the keyboard can do.
import widgets/shortcuts { Command }
import ./session
import ./tools { Tool }

pub type Action = take_up(Tool) | pause | hurry | list_drivers | let_go | explain

const tool_keys: List<Command<Action>> = Tool.all.map(tool => {
  Command { id: Action.take_up(tool), label: tool.label, keys: tool.key }
})

const other_keys: List<Command<Action>> = [
  Command { id: :pause, label: "Pause", keys: "p" },
  Command { id: :hurry, label: "Fast forward", keys: "f" },
  Command { id: :list_drivers, label: "Drivers", keys: "d" },
  Command { id: :let_go, label: "Stop following", keys: "escape" },
  Command { id: :explain, label: "This guide", keys: "?" },
]

pub const all: List<Command<Action>> = tool_keys + other_keys

pub fn run(command: Action) {
  match command {
    :take_up(tool) => session.take_up(tool)
    :pause => session.toggle_pause()
    :hurry => session.toggle_fast()
    :list_drivers => session.open(:drivers)
    :explain => session.open(:guide)
    :let_go => {
      session.follow(none)

      // Taking the tool up again forgets the first corner of a wave.
      session.take_up(session.tool)
    }
  }
}
