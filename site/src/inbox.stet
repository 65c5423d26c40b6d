// The orders that wait for the next frame. Every one comes through here, which keeps out the slips.
import ./world { Order }

// A pinch lasts from when a second finger touches the window until all of them have lifted.
pub type Inbox { orders: List<Order> = [], is_pinching: Bool = false }

pub fn Inbox.new() -> Inbox { Inbox {} }

// `fingers` is how many are on the window, now that one has landed or lifted.
pub fn Inbox.count_fingers(edit self, fingers: Size) {
  claim @is_pinching == (if fingers == 1 { old @is_pinching } else { fingers >= 2 })
  claim identical(self, Inbox { ..old self, is_pinching: @is_pinching })

  @is_pinching = fingers > 1 or (@is_pinching and fingers > 0)
}

pub fn Inbox.add(edit self, order: Order) {
  // A pinch raises no wind and moves no fence, and stops nothing else.
  claim if old @is_pinching and order is :blow(_, _) | :toggle_fence(_, _) {
    identical(self, old self)
  } else {
    identical(self, Inbox { ..old self, orders: @orders }) and identical(@orders, old @orders + [order])
  }

  if @is_pinching and order is :blow(_, _) | :toggle_fence(_, _) { return }
  @orders.push(order)
}

pub fn Inbox.take_orders(edit self) -> List<Order> { replace(edit @orders, []) }
