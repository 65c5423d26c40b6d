// The arrow at an edge of the window that the field runs on past.
import icons { Icon }
import ./draw/camera { Edge }
import ./input

// A press slides the view by half of the window, which takes an upright phone to the field's end.
pub view EdgeMark(edge: Edge) {
  label = "Look further {edge.name}"
  (icon, slide) = match edge {
    :west => (icons.chevrons_left, 0.5)
    :east => (icons.chevrons_right, -0.5)
  }

  <button
    class="panel edge edge-{edge.name}"
    aria-label={label}
    data-tip={label}
    on.click={input.order(:move_camera(0.5, 1, F32(slide)))}
  >
    <Icon name={icon}/>
  </button>
}
