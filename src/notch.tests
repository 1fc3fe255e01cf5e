import ./samples { sample_rib, spar }

fn size_of(notch: Notch) -> (Int, Int) { (notch.front.x, notch.back.x - notch.front.x) }

test "a notch is centered on its share of the chord, and is exactly as wide as its spar" {
  expect size_of(Notch.of(sample_rib(200), spar("top,25,5,3"))) == (47_500, 5_000)
  expect size_of(Notch.of(sample_rib(200), spar("top,25,5.001,3"))) == (47_500, 5_001)
  expect size_of(Notch.of(sample_rib(125.001), spar("bottom,33.333,0.001,3"))) == (41_666, 1)
}

test "a top notch's depth counts from its lower side, whichever that is" {
  rising = Notch.of(sample_rib(200), spar("top,10,8,3"))
  expect rising.floor == rising.front.y - 3_000 and rising.back.y > rising.front.y + 1_000
  falling = Notch.of(sample_rib(200), spar("top,80,8,3"))
  expect falling.floor == falling.back.y - 3_000 and falling.front.y > falling.back.y + 1_000
}

// The underside is hollow, and is highest at about three quarters of the chord.
test "a surface's peak counts, even where it's between a notch's sides" {
  whole = sample_rib(200)
  peak = highest(whole.lower)
  below = Notch.of(whole, spar("bottom,75,60,0.5"))
  expect peak > max(below.front.y, below.back.y) + 100
  expect below.floor == peak + 500

  above = Notch.of(whole, spar("top,75,60,0.5"))
  expect above.wood_beyond(whole) == above.floor - peak
  expect above.wood_beyond(whole) == below.wood_beyond(whole)
}

test "a notch that goes right through has less than no wood beyond it" {
  whole = sample_rib(200)
  expect Notch.of(whole, spar(each("top,25,5,30", "bottom,25,5,30"))).wood_beyond(whole) < -5_000
}
