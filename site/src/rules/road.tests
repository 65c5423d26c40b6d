fn pile(place: snowpack.Place, flakes: Int) -> Snowpack {
  var pack = Snowpack()
  for _ in 0..flakes { pack.add(place) }
  pack
}

test "the road is open with snow up to the mark, and one more flake closes it" {
  place = each(290, 310, 329)
  expect not is_closed(pile(place, 100))
  expect is_closed(pile(place, 101))
}

test "a drift beside the road doesn't close it" { expect not is_closed(pile(each(289, 330), 900)) }
