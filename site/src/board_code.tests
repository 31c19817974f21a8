import ./design { Spot }

expect encode(Design.starter()) == "0~20~lively~jug.11.0~lemonade.16.0~iron.3.0"

test "every design reads back" (
  nose: Bend,
  legs: Spread,
  spring: Spring,
  fittings: List<(Item, Spot, Tilt)>,
) {
  var design = Design()
  (design.nose, design.legs, design.spring) = (nose, legs, spring)
  for (item, spot, tilt) in fittings {
    design.attach(item, spot)
    design.tilt(item, tilt)
  }

  expect decode(encode(design)) == design
}

test "a code that cheats or is damaged is refused" {
  code = each(
    "",
    "0~20",
    "46~20~lively",
    "0~20~lively~jug.1.0~jug.2.0",
    "0~20~lively~jug.1.0~duck.1.0",
    "0~20~lively~outboard.1.0",
    "0~20~lively~iron.8.0",
    "0~20~lively~jug.20.0",
    "0~20~lively~jug.-1.0",
    "0~20~lively~jug.1",
    "0~20~lively~dustpan.1.21",
    "0~20~lively~jug.1.15",
  )
  expect decode(code) is none
}

test "no text makes it panic" (code: Text) { _ = decode(code) }

expect decode("0~0~slack~tea_tray.18.-4")?.fittings.get(:tea_tray)?.tilt == -4
