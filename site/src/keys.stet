// Which key asks for what. input.stet acts on these, and the help lists them.
import widgets/shortcuts { Command }
import ./choices { Pace, Tool }

pub type Action =
  | aim(F32)
  | use_tool
  | undo
  | gale(F32)
  | zoom(F32)
  | slide(F32)
  | choose(Tool)
  | pace(Pace)
  | help

// Whether a key that's held goes on acting.
pub fn Action.repeats(self) -> Bool { self is :aim(_) | :gale(_) | :zoom(_) | :slide(_) }

pub const commands: List<Command<Action>> = [
  Command { id: :choose(:fence), label: "Choose the fence", keys: "f" },
  Command { id: :choose(:cut), label: "Choose the cut", keys: "c" },
  Command { id: :aim(-0.02), label: "Aim further west", keys: "a" },
  Command { id: :aim(0.02), label: "Aim further east", keys: "d" },
  Command { id: :use_tool, label: "Set, pull up or cut there", keys: "s" },
  Command { id: :undo, label: "Undo the latest pull", keys: "u" },
  Command { id: :gale(-0.1), label: "Blow toward the west", keys: "q" },
  Command { id: :gale(0.1), label: "Blow toward the east", keys: "e" },
  Command { id: :zoom(1.5), label: "Zoom in", keys: "z" },
  Command { id: :zoom(1 / 1.5), label: "Zoom out", keys: "x" },
  Command { id: :slide(0.25), label: "Look further west", keys: "shift+a" },
  Command { id: :slide(-0.25), label: "Look further east", keys: "shift+d" },
  Command { id: :pace(:paused), label: "Pause or go on", keys: "p" },
  Command { id: :help, label: "Show this help", keys: "?" },
]
