// The keyboard's shortcuts, and the dialog that explains the game.
import shading { vec2 }
import widgets/dialog
import widgets/shortcuts { Command }
import ./controls
import ./rules/verdict { bronze, gold, silver }
import ./sim/weather { calming_seconds }
import ./sim/winter

type Action =
  | aim(F32)
  | use_tool
  | undo
  | gale(F32)
  | zoom(F32)
  | slide(F32)
  | choose(controls.Tool)
  | pace(controls.Pace)
  | help

// Whether a key that's held goes on acting.
fn Action.repeats(self) -> Bool { self is :aim(_) | :gale(_) | :zoom(_) | :slide(_) }

const commands: List<Command<Action>> = [
  Command { id: :choose(:fence), label: "Choose the fence", keys: "f" },
  Command { id: :choose(:cut), label: "Choose the cut", keys: "c" },
  Command { id: :aim(-0.02), label: "Aim further west", keys: "a" },
  Command { id: :aim(0.02), label: "Aim further east", keys: "d" },
  Command { id: :use_tool, label: "Set, pull up or cut there", keys: "s" },
  Command { id: :undo, label: "Undo the latest pull", keys: "u" },
  Command { id: :gale(-0.1), label: "Blow toward the west", keys: "q" },
  Command { id: :gale(0.1), label: "Blow toward the east", keys: "e" },
  Command { id: :zoom(1.5), label: "Zoom in", keys: "z" },
  Command { id: :zoom(1 / 1.5), label: "Zoom out", keys: "x" },
  Command { id: :slide(0.25), label: "Look further west", keys: "shift+a" },
  Command { id: :slide(-0.25), label: "Look further east", keys: "shift+d" },
  Command { id: :pace(:paused), label: "Pause or go on", keys: "p" },
  Command { id: :help, label: "Show this help", keys: "?" },
]

var listener = shortcuts.Listener()
var is_open = false

pub fn open() { @is_open = true }

pub fn press_key(event: KeyEvent) {
  action = @listener.press(event, commands) else return
  if event.repeat and not action.repeats() { return }
  match action {
    :aim(distance) => controls.move_aim(distance)
    :use_tool => controls.order(controls.tool_order(controls.aim else 0.5))
    :undo => controls.order(:undo)
    :gale(distance) => controls.order(:blow(vec2(0.5, 0.5), distance))
    :zoom(scale) => controls.order(:move_camera(controls.aim else 0.5, scale, 0))
    :slide(distance) => controls.order(:move_camera(0.5, 1, distance))
    :choose(tool) => controls.choose(tool)
    :pace(pace) => controls.toggle_pace(pace)
    :help => open()
  }
}

pub view Help() {
  if @is_open {
    <dialog.Dialog aria-label="How to play" on.close={@is_open = false}>
      <h2 tabindex="-1" autofocus>"Snow Fence Winter"</h2>
      <p>
        "Make the blowing snow drop in the fields. The road closes if any of it passes the red line."
        " A winter lasts {winter.minutes_long} minutes."
      </p>
      <p>
        <b>"Tap"</b>
        " to set a fence, or to pull one up. A solid fence piles a short, steep drift, and wide gaps lay a long, low one. A buried fence stops working, so set another."
      </p>
      <p>
        <b>"Slats"</b>
        " are what fences are built from, and a tall or solid fence takes more. Every third truck that gets through delivers one."
        " Pulling up a fence returns the slats above the snow, and the rest are lost. A buried fence keeps its slats until the wind uncovers it."
      </p>
      <p>
        <b>"Undo"</b>
        " puts back the last fence that you pulled up, with all its slats. You have {winter.undo_seconds} seconds, which Pause stops and Hurry speeds."
      </p>
      <p>
        <b>"Drag"</b>
        " to raise a gale, or against the wind to calm it. Scroll or pinch to zoom. An arrow at the window's edge leads to more of the field."
      </p>
      <p>
        <b>"Cut"</b>
        " a drift to see its storms. Each stripe hardens from powder to crust, slab and ice."
      </p>
      <p>
        <b>"Medals"</b>
        " go by how much of the winter the road was open: gold from {gold}%, silver from {silver}% and bronze from {bronze}%."
        " If you calm the weather's own storms for more than {calming_seconds} seconds in all, the winter is only practice, and wins no medal."
      </p>
      <shortcuts.Sheet commands={commands}/>
      <footer>
        <button class="primary" on.click={@is_open = false}>"Back to the snow"</button>
      </footer>
    </dialog.Dialog>
  }
}
