// The controls along the bottom of the window.
import icons { Icon }
import widgets/dialog
import ./controls { Tool }
import ./help
import ./readout { Readout }
import ./rules/verdict { gold }

pub view Toolbar(readout: Readout) {
  <footer class="toolbar panel">
    if not controls.has_played and not readout.is_over {
      <p class="hint">
        "Keep the road open: {gold}% wins gold. Tap a field to set a fence, and drag to raise a gale."
      </p>
    }
    if readout.has_pull_to_undo {
      <button class="undo" on.click={controls.order(:undo)}>
        <Icon name={icons.undo_2}/>
        "Undo"
      </button>
    }
    <div class="segmented" role="group" aria-label="What a tap does">
      <ToolButton tool={:fence}><Icon name={icons.fence}/>"Fence"</ToolButton>
      <ToolButton tool={:cut}><Icon name={icons.shovel}/>"Cut"</ToolButton>
    </div>
    <label>
      <span>"Height " <output>"{(F64(controls.design.height) / 100).to_fixed(1)} m"</output></span>
      <input
        type="range"
        aria-label="Fence height"
        min="100"
        max="400"
        step="50"
        value={controls.design.height}
        on.input={controls.set_height(value)}
      />
    </label>
    <label>
      <span>"Gaps " <output>"{controls.design.gap} cm"</output></span>
      <input
        type="range"
        aria-label="Gap width"
        min="0"
        max="60"
        step="12"
        value={controls.design.gap}
        on.input={controls.set_gap(value)}
      />
    </label>
    <div class="stock">
      <p class="in-hand">"{readout.slats.in_hand.with_noun("slat", "slats")} in hand"</p>
      <p class="price">"This fence takes {controls.design.slats()}"</p>
      <p class="aside supply">"{readout.fences_left.with_noun("fence", "fences")} left"</p>
    </div>
    <div class="buttons">
      <IconButton
        label="Pause"
        aria-pressed={controls.pace == :paused}
        on.click={controls.toggle_pace(:paused)}
      >
        <Icon name={icons.pause}/>
      </IconButton>
      <IconButton
        label="Hurry"
        aria-pressed={controls.pace == :fast}
        on.click={controls.toggle_pace(:fast)}
      >
        <Icon name={icons.fast_forward}/>
      </IconButton>
      <IconButton label="New winter" on.click={await start_over()}>
        <Icon name={icons.rotate_ccw}/>
      </IconButton>
      <IconButton label="Help" on.click={help.open()}><Icon name={icons.info}/></IconButton>
    </div>
  </footer>
}

view ToolButton(tool: Tool, children: view()) {
  <button aria-pressed={controls.tool == tool} on.click={controls.choose(tool)}>children()</button>
}

view IconButton(label: Str, children: view(), ...button) {
  <button class="ghost icon" aria-label={label} data-tip={label} ...>children()</button>
}

fn start_over() {
  if await dialog.confirm(
    "Start a new winter?",
    detail: "Your fences and drifts will be gone.",
    accept: "Start",
  ) {
    controls.order(:new_winter(u32.wrap(Random.below(1_000_000_000))))
  }
}
