// What the keyboard can do.
import widgets/shortcuts { Command }
import ./session

pub type Action = pause | hurry

pub const all: List<Command<Action>> = [
  Command { id: :pause, label: "Pause", keys: "p" },
  Command { id: :hurry, label: "Fast forward", keys: "f" },
]

pub fn run(command: Action) {
  match command {
    :pause => session.toggle_pause()
    :hurry => session.toggle_fast()
  }
}
