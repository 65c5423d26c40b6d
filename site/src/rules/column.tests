type Event = add | remove | next_storm

test "a storm that's scoured away leaves no stripe" {
  var column = Column()
  for storm in [1, 1, 2] { column.add(storm) }
  column.remove_top()
  column.add(3)
  expect column.stripes == [Stripe { storm: 1, flakes: 2 }, Stripe { storm: 3, flakes: 1 }]
}

test "the stripes match a plain stack of single flakes" (events: List<Event>) {
  var column = Column(), stack = List<Int>(), storm = 1
  for event in events {
    match event {
      :add => {
        column.add(storm)
        stack.push(storm)
      }
      :remove => if stack.pop() is not none { column.remove_top() }
      :next_storm => storm += 1
    }
  }

  expect column.depth == stack.size
  expect column.stripes.size == Set.of(stack).size
  expect column.stripes.flat_map(stripe => List.filled(stripe.flakes, Int(stripe.storm))) == stack
}
