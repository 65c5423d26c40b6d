// What the player has chosen, and what they've asked of the world since the last frame.
import browser
import shading { Vec2, vec2 }
import extra/gestures
import ./inbox { Inbox, Tap }
import ./world { Design, Order }

// What a tap does. A drag always raises a gale.
pub type Tool = fence | cut

pub table Pace | steps: Int {
  paused       | 0
  normal       | 1
  fast         | 3
}

pub var pace = Pace.normal
pub var has_played = false
pub var tool = Tool.fence
pub var design = Design { height: 250, gap: 24 }

// Where the mouse or the keys are pointing, as a share of the window's width.
pub var aim: F32? = none

var inbox = Inbox()
var pointers = gestures.Pointers.new()

// What each finger on the window landed on.
var touched: List<Element> = []

pub fn order(wanted: Order) { @inbox.add(wanted) }

// The page calls this once in each frame.
pub fn take_orders() -> List<Order> {
  orders = @inbox.take_orders()
  if not orders.is_empty() { @has_played = true }
  orders
}

// The field only hears its own pointers, and a finger that scrolls a list stops being a pointer.
task hear_fingers_land {
  window.on_touchstart(event => count_fingers(event), capture: true)
}

// The window doesn't hear a finger lift from something that has left the page, as a toast may.
task hear_fingers_lift {
  restart on @touched

  for element in @touched {
    element.on_touchend(event => count_fingers(event))
    element.on_touchcancel(event => count_fingers(event))
  }
}

fn count_fingers(event: TouchEvent) {
  @inbox.count_fingers(event.touches.size)
  @touched = event.touches.filter_map(finger => finger.target.as<Element>())
}

pub fn choose(chosen: Tool) { @tool = chosen }

pub fn toggle_pace(chosen: Pace) {
  @pace = if @pace == chosen { :normal } else { chosen }
}

pub fn move_aim(distance: F32) { @aim = ((@aim else 0.5) + distance).clamp(0, 1) }
pub fn set_height(height: Int) { @design.height = height }
pub fn set_gap(gap: Int) { @design.gap = gap }

fn share_of_width(pixels: F64, event: PointerEvent) -> F32 { F32(pixels / max(event.width, 1.0)) }

fn in_window(event: PointerEvent) -> Vec2 {
  vec2(share_of_width(event.x, event), F32(event.y / max(event.height, 1.0)))
}

// Only a mouse's main button counts, so that opening the browser's menu changes nothing.
pub fn press(event: PointerEvent) {
  if event.button == 0 { @pointers.press(event) }
}

pub fn cancel(event: PointerEvent) { @pointers.cancel(event) }
pub fn leave() { @aim = none }

pub fn move(event: PointerEvent) {
  motion = @pointers.move(event)
  @aim = if motion is none and not event.touch { share_of_width(event.x, event) } else { none }

  drag = motion else return
  if drag.pointer_count > 1 {
    move_camera(drag, event)
  } else {
    order(:blow(in_window(event), share_of_width(drag.dx, event)))
  }
}

pub fn turn_wheel(event: PointerEvent) {
  event.prevent_default()
  move_camera(gestures.wheel(event, always_zooms: event.dy.abs() > event.dx.abs()), event)
}

fn move_camera(motion: gestures.Motion, event: PointerEvent) {
  (anchor, slide) = (share_of_width(motion.x, event), share_of_width(motion.dx, event))
  order(:move_camera(anchor, F32(motion.scale), slide))
}

// A press that began on the field ends here, and any other goes on to `lift_off_field`.
pub fn lift(event: PointerEvent) {
  if @pointers.count() == 0 { return }
  event.stop_propagation()
  if @pointers.lift(event) {
    @inbox.add_tap(tap_of(event), tool_order(share_of_width(event.x, event)))
  }
}

// A button may go at a double tap's first press, and leave the second to the field.
pub fn lift_off_field(event: PointerEvent) {
  if event.button == 0 { @inbox.add_tap(tap_of(event), none) }
}

fn tap_of(event: PointerEvent) -> Tap {
  Tap { x: event.client_x, y: event.client_y, milliseconds: event.time_stamp }
}

pub fn tool_order(place: F32) -> Order {
  match @tool {
    :fence => :toggle_fence(place, @design)
    :cut => :cut(place)
  }
}
