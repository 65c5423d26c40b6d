// The orders that wait for the next frame. Every one comes through here, which keeps out the slips.
import ./world { Order }

const double_tap_milliseconds = 400.0
const double_tap_pixels = 30.0

// Where in the window a tap or a click was let go, and when by the page's own clock.
pub data Tap { x: F64, y: F64, milliseconds: F64 }

fn Tap.is_double_of(self, before: Tap) -> Bool {
  (across, down) = (@x - before.x, @y - before.y)
  @milliseconds - before.milliseconds <= double_tap_milliseconds
    and across * across + down * down <= double_tap_pixels * double_tap_pixels
}

// A pinch lasts from when a second finger touches the window until all of them have lifted.
pub type Inbox { orders: List<Order> = [], is_pinching: Bool = false, last_tap: Tap? = none }

pub fn Inbox.new() -> Inbox { Inbox {} }

// `fingers` is how many are on the window, now that one has landed or lifted.
pub fn Inbox.count_fingers(edit self, fingers: Size) {
  claim @is_pinching == (if fingers == 1 { old @is_pinching } else { fingers >= 2 })
  claim identical(self, Inbox { ..old self, is_pinching: @is_pinching })

  @is_pinching = fingers > 1 or (@is_pinching and fingers > 0)
}

pub fn Inbox.add(edit self, order: Order) {
  // A pinch raises no wind and moves no fence, and stops nothing else.
  claim if old @is_pinching and order is :blow(_, _) | :toggle_fence(_, _) {
    identical(self, old self)
  } else {
    identical(self, Inbox { ..old self, orders: @orders })
      and identical(@orders, old @orders + [order])
  }

  if @is_pinching and order is :blow(_, _) | :toggle_fence(_, _) { return }
  @orders.push(order)
}

// `order` is what the tap asks for, or none if it wasn't on the field.
pub fn Inbox.add_tap(edit self, tap: Tap, order: Order?) {
  spec is_too_soon = old @last_tap is some(before)
    and tap.milliseconds - before.milliseconds <= 400
    and (tap.x - before.x) * (tap.x - before.x) + (tap.y - before.y) * (tap.y - before.y) <= 900

  // A tap moves no fence if it's too soon or part of a pinch. Otherwise it does what it asks.
  claim if order is some(wanted)
      and not (is_too_soon and wanted is :toggle_fence(_, _))
      and not (old @is_pinching and wanted is :blow(_, _) | :toggle_fence(_, _)) {
    identical(@orders, old @orders + [wanted])
  } else {
    identical(@orders, old @orders)
  }

  // Even a tap that did nothing is the one before the next.
  claim @is_pinching == old @is_pinching and (@is_pinching or identical(@last_tap, some(tap)))

  is_double = @last_tap is some(before) and tap.is_double_of(before)
  if not @is_pinching { @last_tap = tap }
  wanted = order else return
  if not (is_double and wanted is :toggle_fence(_, _)) { @add(wanted) }
}

pub fn Inbox.take_orders(edit self) -> List<Order> {
  claim identical(result, old @orders) and @orders.is_empty()
  claim identical(self, Inbox { ..old self, orders: @orders })

  replace(edit @orders, [])
}
