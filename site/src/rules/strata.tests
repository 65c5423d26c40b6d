type Side = west | east
type Event = add(Side) | remove(Side) | next_storm

fn span_in(stack: [Int], storm: Int) -> Span {
  Span { bottom: stack.count(flake => flake < storm), top: stack.count(flake => flake <= storm) }
}

test "the strata match two plain stacks of single flakes" (events: List<Event>) {
  var columns = [Column(), Column()], stacks = [List<Int>(), List<Int>()], latest = 1
  for event in events {
    match event {
      :add(side) => {
        columns[Int(side)].add(latest)
        stacks[Int(side)].push(latest)
      }
      :remove(side) => if stacks[Int(side)].pop() is not none { columns[Int(side)].remove_top() }
      :next_storm => latest += 1
    }
  }

  var expected = List<Stratum>()
  for storm in reverse 1..=latest {
    if stacks.any(stack => stack.has(storm)) {
      expected.push(Stratum {
        storm,
        west: span_in(stacks[0], storm),
        east: span_in(stacks[1], storm),
      })
    }
  }

  expect strata_between(columns[0], columns[1]) == expected
}
