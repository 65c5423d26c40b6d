// The whole way from a key, a mouse or a finger to the world. Each becomes an order, which waits in
// the inbox unless it's a slip, until the next frame calls `deliver`.
import browser
import shading { Vec2, vec2 }
import extra/gestures
import widgets/shortcuts
import widgets/toasts
import ./choices
import ./help
import ./inbox { Inbox, Tap }
import ./keys
import ./words
import ./world { Order, World }

pub var has_played = false

// Where the mouse or the keys are pointing, as a share of the window's width.
var aim: F32? = none

var inbox = Inbox()

pub fn order(wanted: Order) { @inbox.add(wanted) }

// Has the world obey the orders that are waiting, and tells the player what came of them.
pub fn deliver(edit world: World) {
  for wanted in @inbox.take_orders() {
    @has_played = true
    outcome = world.obey(wanted) catch refusal {
      toasts.show(words.for_refusal(refusal))
      continue
    }

    if outcome is some(done) { toasts.show(words.for_outcome(done)) }
  }

  world.hover(@aim, if choices.tool == :fence { choices.design } else { none })
}

fn tool_order(place: F32) -> Order {
  match choices.tool {
    :fence => :toggle_fence(place, choices.design)
    :cut => :cut(place)
  }
}

// Keys

var listener = shortcuts.Listener()

pub fn press_key(event: KeyEvent) {
  action = @listener.press(event, keys.commands) else return
  if event.repeat and not action.repeats() { return }
  place = @aim else 0.5
  match action {
    :aim(distance) => @aim = (place + distance).clamp(0, 1)
    :use_tool => order(tool_order(place))
    :undo => order(:undo)
    :gale(distance) => order(:blow(vec2(0.5, 0.5), distance))
    :zoom(scale) => order(:move_camera(place, scale, 0))
    :slide(distance) => order(:move_camera(0.5, 1, distance))
    :choose(tool) => choices.choose_tool(tool)
    :pace(pace) => choices.toggle_pace(pace)
    :help => help.open()
  }
}

// The mouse and fingers on the field

var pointers = gestures.Pointers.new()

// Only a mouse's main button counts, so that opening the browser's menu changes nothing.
pub fn press_on_field(event: PointerEvent) {
  if event.button == 0 { @pointers.press(event) }
}

pub fn move_on_field(event: PointerEvent) {
  motion = @pointers.move(event)
  @aim = if motion is none and not event.touch { share_of_width(event.x, event) } else { none }

  drag = motion else return
  if drag.pointer_count > 1 {
    move_camera(drag, event)
  } else {
    order(:blow(in_window(event), share_of_width(drag.dx, event)))
  }
}

// A press that began on the field ends here, and any other goes on to `lift_elsewhere`.
pub fn lift_on_field(event: PointerEvent) {
  if @pointers.count() == 0 { return }
  event.stop_propagation()
  if @pointers.lift(event) {
    @inbox.add_tap(tap_of(event), tool_order(share_of_width(event.x, event)))
  }
}

// A button may go at a double tap's first press, and leave the second to the field.
pub fn lift_elsewhere(event: PointerEvent) {
  if event.button == 0 { @inbox.add_tap(tap_of(event), none) }
}

pub fn cancel_press(event: PointerEvent) { @pointers.cancel(event) }
pub fn drop_aim() { @aim = none }

pub fn turn_wheel(event: PointerEvent) {
  event.prevent_default()
  move_camera(gestures.wheel(event, always_zooms: event.dy.abs() > event.dx.abs()), event)
}

fn move_camera(motion: gestures.Motion, event: PointerEvent) {
  (anchor, slide) = (share_of_width(motion.x, event), share_of_width(motion.dx, event))
  order(:move_camera(anchor, F32(motion.scale), slide))
}

fn share_of_width(pixels: F64, event: PointerEvent) -> F32 { F32(pixels / max(event.width, 1.0)) }

fn in_window(event: PointerEvent) -> Vec2 {
  vec2(share_of_width(event.x, event), F32(event.y / max(event.height, 1.0)))
}

fn tap_of(event: PointerEvent) -> Tap {
  Tap { x: event.client_x, y: event.client_y, milliseconds: event.time_stamp }
}

// Fingers anywhere on the window, which the inbox counts to tell a pinch

// What each finger landed on.
var touched: List<Element> = []

// The field only hears its own pointers, and a finger that scrolls a list stops being a pointer.
task hear_fingers_land {
  window.on_touchstart(event => count_fingers(event), capture: true)
}

// The window doesn't hear a finger lift from something that has left the page, as a toast may.
task hear_fingers_lift {
  restart on @touched

  for element in @touched {
    element.on_touchend(event => count_fingers(event))
    element.on_touchcancel(event => count_fingers(event))
  }
}

fn count_fingers(event: TouchEvent) {
  @inbox.count_fingers(event.touches.size)
  @touched = event.touches.filter_map(finger => finger.target.as<Element>())
}
