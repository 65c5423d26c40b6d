// The controls along the bottom of the window.
import icons { Icon }
import widgets/dialog
import ./choices { Tool }
import ./help
import ./input
import ./readout { Readout }
import ./rules/verdict { gold }

pub view Toolbar(readout: Readout) {
  <footer class="toolbar panel">
    if not input.has_played and not readout.is_over {
      <p class="hint">
        "Keep the road open: {gold}% wins gold. Tap a field to set a fence, and drag to raise a gale."
      </p>
    }
    if readout.has_pull_to_undo {
      <button class="undo" on.click={input.order(:undo)}>
        <Icon name={icons.undo_2}/>
        "Undo"
      </button>
    }
    <div class="segmented" role="group" aria-label="What a tap does">
      <ToolButton tool={:fence}><Icon name={icons.fence}/>"Fence"</ToolButton>
      <ToolButton tool={:cut}><Icon name={icons.shovel}/>"Cut"</ToolButton>
    </div>
    <label>
      <span>"Height " <output>"{(F64(choices.design.height) / 100).to_fixed(1)} m"</output></span>
      <input
        type="range"
        aria-label="Fence height"
        min="100"
        max="400"
        step="50"
        value={choices.design.height}
        on.input={choices.set_height(value)}
      />
    </label>
    <label>
      <span>"Gaps " <output>"{choices.design.gap} cm"</output></span>
      <input
        type="range"
        aria-label="Gap width"
        min="0"
        max="60"
        step="12"
        value={choices.design.gap}
        on.input={choices.set_gap(value)}
      />
    </label>
    <div class="stock">
      <p class="in-hand">"{readout.slats.in_hand.with_noun("slat", "slats")} in hand"</p>
      <p class="price">"This fence takes {choices.design.slats()}"</p>
      <p class="aside supply">"{readout.fences_left.with_noun("fence", "fences")} left"</p>
    </div>
    <div class="buttons">
      <IconButton
        label="Pause"
        aria-pressed={choices.pace == :paused}
        on.click={choices.toggle_pace(:paused)}
      >
        <Icon name={icons.pause}/>
      </IconButton>
      <IconButton
        label="Hurry"
        aria-pressed={choices.pace == :fast}
        on.click={choices.toggle_pace(:fast)}
      >
        <Icon name={icons.fast_forward}/>
      </IconButton>
      <IconButton label="New winter" on.click={await start_over()}>
        <Icon name={icons.rotate_ccw}/>
      </IconButton>
      <IconButton label="Help" on.click={help.open()}><Icon name={icons.info}/></IconButton>
    </div>
  </footer>
}

view ToolButton(tool: Tool, children: view()) {
  <button aria-pressed={choices.tool == tool} on.click={choices.choose_tool(tool)}>
    children()
  </button>
}

view IconButton(label: Str, children: view(), ...button) {
  <button class="ghost icon" aria-label={label} data-tip={label} ...>children()</button>
}

fn start_over() {
  if await dialog.confirm(
    "Start a new winter?",
    detail: "Your fences and drifts will be gone.",
    accept: "Start",
  ) {
    input.order(:new_winter(u32.wrap(Random.below(1_000_000_000))))
  }
}
