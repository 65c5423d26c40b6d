// The dialog that explains the game.
import widgets/dialog
import widgets/shortcuts
import ./keys
import ./rules/verdict { bronze, gold, silver }
import ./sim/weather { calming_seconds }
import ./sim/winter

var is_open = false

pub fn open() { @is_open = true }

pub view Help() {
  if @is_open {
    <dialog.Dialog aria-label="How to play" on.close={@is_open = false}>
      <h2 tabindex="-1" autofocus>"Snow Fence Winter"</h2>
      <p>
        "Make the blowing snow drop in the fields. The road closes if any of it passes the red line."
        " A winter lasts {winter.minutes_long} minutes."
      </p>
      <p>
        <b>"Tap"</b>
        " to set a fence, or to pull one up. A solid fence piles a short, steep drift, and wide gaps lay a long, low one. A buried fence stops working, so set another."
      </p>
      <p>
        <b>"Slats"</b>
        " are what fences are built from, and a tall or solid fence takes more. Every third truck that gets through delivers one."
        " Pulling up a fence returns the slats above the snow, and the rest are lost. A buried fence keeps its slats until the wind uncovers it."
      </p>
      <p>
        <b>"Undo"</b>
        " puts back the last fence that you pulled up, with all its slats. You have {winter.undo_seconds} seconds, which Pause stops and Hurry speeds."
      </p>
      <p>
        <b>"Drag"</b>
        " to raise a gale, or against the wind to calm it. Scroll or pinch to zoom. An arrow at the window's edge leads to more of the field."
      </p>
      <p>
        <b>"Cut"</b>
        " a drift to see its storms. Each stripe hardens from powder to crust, slab and ice."
      </p>
      <p>
        <b>"Medals"</b>
        " go by how much of the winter the road was open: gold from {gold}%, silver from {silver}% and bronze from {bronze}%."
        " If you calm the weather's own storms for more than {calming_seconds} seconds in all, the winter is only practice, and wins no medal."
      </p>
      <shortcuts.Sheet commands={keys.commands}/>
      <footer>
        <button class="primary" on.click={@is_open = false}>"Back to the snow"</button>
      </footer>
    </dialog.Dialog>
  }
}
