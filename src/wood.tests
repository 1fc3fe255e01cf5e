expect Spar.read("top,25,5,3") == Spar { side: :top, center: 25, width: 5, depth: 3 }

expect Spar.read("bottom,0,100,0.001")
  == Spar { side: :bottom, center: 0, width: 100, depth: 0.001 }

test "a spar reads back from its text" (spar: Spar) { expect Spar.read("{spar}") == spar }

test "a spar that's malformed or out of range isn't read" {
  text = each(
    "",
    "top",
    "top,25,5",
    "top,25,5,3,",
    "top,25,5,3,1",
    "top,,5,3",
    "side,25,5,3",
    "Top,25,5,3",
    "top, 25,5,3",
    "top,25%,5,3",
    "top,nan,5,3",
    "top,-0.001,5,3",
    "top,100.001,5,3",
    "top,25,0,3",
    "top,25,5,0",
    "top,25,-5,3",
    "top,25,100.001,3",
    "top,25,5,100.001",
    "top,25.0001,5,3",
    "top,25,5.0001,3",
    "top,25,5,3.0001",
    "top,25,5,99999999999999999999",
  )
  expect Spar.read(text) is none
}
