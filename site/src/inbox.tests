import ./world { Design }

const toggle = Order.toggle_fence(0.5, Design { height: 250, gap: 24 })

// How many of these taps get through. Each is given as its x, its y and its time.
fn count_kept(taps: [(Int, Int, Int)], order: Order) -> Int {
  var inbox = Inbox()
  for (x, y, time) in taps {
    inbox.add_tap(Tap { x: F64(x), y: F64(y), milliseconds: F64(time) }, order)
  }

  inbox.take_orders().size
}

test "the limit takes in exactly 0.4 s and 30 pixels, measured in a straight line" {
  seconds = [(18, -24, 400), (18, -24, 401), (18, -25, 400), (-30, 0, 0), (-31, 0, 0)]
  expect seconds.map(second => count_kept([(0, 0, 0), second], toggle)) == [1, 2, 2, 1, 2]
}

test "a run of quick taps moves one fence, however long it goes on, but makes every cut" {
  taps = List.filled_by(9, k => (20 * k, 0, 300 * k))
  expect count_kept(taps, toggle) == 1 and count_kept(taps, :cut(0.5)) == 9
}

test "a pinch isn't the first half of a double tap" {
  var inbox = Inbox()
  for fingers in [1, 2, 1] { inbox.count_fingers(fingers) }
  inbox.add_tap(Tap { x: 0, y: 0, milliseconds: 0 }, toggle)
  inbox.count_fingers(0)
  expect inbox.take_orders().is_empty()
  inbox.add_tap(Tap { x: 0, y: 0, milliseconds: 100 }, toggle)
  expect inbox.take_orders() == [toggle]
}
