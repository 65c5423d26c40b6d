// The controls along the bottom of the window.
import icons { Icon }
import ./controls { Tool }
import ./readout { Readout }

pub view Toolbar(readout: Readout) {
  <footer class="toolbar panel">
    <div class="segmented" role="group" aria-label="What a tap does">
      <ToolButton tool={:fence}><Icon name={icons.fence}/>"Fence"</ToolButton>
      <ToolButton tool={:cut}><Icon name={icons.shovel}/>"Cut"</ToolButton>
    </div>
    <label>
      <span>"Height " <output>"{(F64(controls.design.height) / 100).to_fixed(1)} m"</output></span>
      <input
        type="range"
        aria-label="Fence height"
        min="100"
        max="400"
        step="50"
        value={controls.design.height}
        on.input={controls.set_height(value)}
      />
    </label>
    <label>
      <span>"Gaps " <output>"{controls.design.gap} cm"</output></span>
      <input
        type="range"
        aria-label="Gap width"
        min="0"
        max="60"
        step="12"
        value={controls.design.gap}
        on.input={controls.set_gap(value)}
      />
    </label>
    <p class="aside supply">"{readout.fences_left.with_noun("fence", "fences")} left"</p>
  </footer>
}

view ToolButton(tool: Tool, children: view()) {
  <button aria-pressed={controls.tool == tool} on.click={controls.choose(tool)}>children()</button>
}
