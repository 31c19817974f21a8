import test_tabs { css, open_tab }
import ./advice { advice }
import ./bath { Bath }
import ./beaches { Beach }
import ./craft { Craft }
import ./design { Design }
import ./helpers/playing { skip, take_and_launch }
import ./helpers/reading { result_of }
import ./helpers/samples { build, decoded }

fn at_cove(design: Design) -> Verdict {
  craft = Craft(design)
  verdict(Voyage(craft, Beach.cove.surf()), Bath(craft).flotation, :cove)
}

test "each way of failing is named" {
  expect at_cove(build(10, [(:brick, :deck(3))])) == :sank
  expect at_cove(build(25, [(:jug, :belly(1)), (:sock, :belly(8))])) == :toppled
  expect at_cove(Design.starter()) == :buried
  expect at_cove(build(10, [(:softener, :deck(6)), (:brick, :belly(1))], legs: 30)) == :flipped
  expect at_cove(build(30, [(:jug, :belly(7))], legs: 40)) == :tail_heavy
  expect at_cove(build(35, [(:milk, :belly(1)), (:tea_tray, :deck(2))])) == :draggy
  expect at_cove(build(15, [(:jug, :belly(4))])) == :dropped
}

test "a board that topples in the bath but stays upright at sea isn't said to have toppled" {
  code = "18~36~slack~jug.17.0~milk.8.0~tea_tray.7.8~saucepan.15.-8~brick.2.0"
  craft = Craft(decoded(code))
  voyage = Voyage(craft, Beach.rinse.surf())
  expect Bath(craft).flotation == :capsizes
  expect voyage.frames.all(frame => frame.sighting.is_upright)
  expect verdict(voyage, :capsizes, :rinse) == :tail_heavy
}

test "a slick board rides all the way in" {
  var design = build(25, [(:jug, :deck(2)), (:milk, :belly(8)), (:duck, :deck(3))])
  design.attach(:tea_tray, :belly(2))
  design.attach(:baking_sheet, :belly(5))
  expect at_cove(design) == :ashore
}

test "a ride that ends at the foot of the face has outrun the wave" {
  voyage = Voyage(Craft(build(15, [(:jug, :belly(4))])), Beach.cove.surf())
  ride = voyage.ride else panic("there was no ride")
  var frames = voyage.frames
  frames[ride.last].sighting.x = (frames[ride.last].sighting.face?.foot else 0) - 2
  expect how_ride_ended(frames, ride, :cove) == :outran
}

test "in the second after a ride, even one frame's mishap is blamed, and a capsize in a tie" {
  voyage = Voyage(Craft(build(15, [(:jug, :belly(4))])), Beach.cove.surf())
  ride = voyage.ride else panic("there was no ride")
  var frames = voyage.frames
  frames[ride.last + 60].sighting.is_upright = false
  expect how_ride_ended(frames, ride, :cove) == :dropped
  frames[ride.last + 59].sighting.nose_depth = 13
  expect how_ride_ended(frames, ride, :cove) == :buried
  frames[ride.last + 59].sighting.is_upright = false
  expect how_ride_ended(frames, ride, :cove) == :flipped
}

test "at each beach, a ride that's a centimeter short of the long ride is told that distance" {
  (beach, meters) = each(
    (Beach.cove, 45),
    (Beach.suds, 42),
    (Beach.washboard, 42),
    (Beach.mangle, 55),
    (Beach.rinse, 65),
  )
  var frames = Voyage(Craft(Design.starter()), beach.surf()).frames
  frames[60].pose.middle.x = beach.surf().shore
  long = Ride { wave: 0, first: 0, last: 60, centimeters: meters * 100 }
  expect how_ride_ended(frames, long, beach) == :ashore
  short = how_ride_ended(frames, Ride { ..long, centimeters: meters * 100 - 1 }, beach)
  expect advice(short, beach, Design()).starts_with("The ride began too far in to make {meters} m.")
  expect Verdict.all.filter(it => advice(it, beach, Design()).contains("no more sea")) == [:ashore]
}

test "a ride that reaches the shallows short of the long ride started late" with test_tabs {
  (beach, distance, goal, code) = each(
    (
      Beach.mangle,
      "28.7 m",
      55,
      "8~20~lively~jug.11.0~softener.0.0~lemonade.16.0~tea_tray.14.0~baking_sheet.1.0~saucepan.4.0~iron.3.0~sock.2.0",
    ),
    (
      Beach.mangle,
      "54.7 m",
      55,
      "25~0~lively~jug.1.0~softener.17.0~tea_tray.11.0~baking_sheet.10.0",
    ),
    (
      Beach.cove,
      "43.1 m",
      45,
      "38~0~lively~jug.2.0~lemonade.3.0~tea_tray.11.0~baking_sheet.13.0~saucepan.0.0",
    ),
  )
  expect result_of("/?beach={beach.name}&board={code}") == [
    "{distance}",
    "It reached the beach, but started late",
    "The ride began too far in to make {goal} m. It has to be caught sooner, and hold on without a break.",
  ]
}

test "a long ride that reaches the shallows rode all the way in" with test_tabs {
  (beach, distance, code) = each(
    (Beach.mangle, "56.3 m", "32~0~lively~jug.1.0~softener.17.0~tea_tray.11.0~brick.12.0"),
    (
      Beach.cove,
      "50.6 m",
      "25~0~lively~jug.2.0~milk.17.0~duck.3.0~tea_tray.11.0~baking_sheet.14.0",
    ),
  )
  expect result_of("/?beach={beach.name}&board={code}") == [
    distance,
    "It rode all the way in",
    "There's no more sea than that. Try it at another beach.",
  ]
}

test "a player's own late ride is told so, even when the long ride's peg is won" with test_tabs {
  tab = open_tab("/")
  for code in [
    "32~0~lively~jug.1.0~softener.17.0~tea_tray.11.0~brick.12.0",
    "25~0~lively~jug.1.0~softener.17.0~tea_tray.11.0~baking_sheet.10.0",
  ] {
    take_and_launch(tab, "/?beach=mangle&board={code}")
    skip(tab)
  }

  expect tab.texts(css(".goals li")).has("Ride 55 m (won)")
  expect tab.is_visible("It reached the beach, but started late")
}

test "a dip or a tip that's brief, and away from every face, isn't why there was no ride"
    with test_tabs {
  (beach, code, distance, headline) = each(
    (
      Beach.washboard,
      "0~7~lively~jug.5.0~tea_tray.2.0~saucepan.18.-14",
      "0.0 m",
      "It never tipped forward enough",
    ),
    (Beach.washboard, "13~20~lively~jug.15.0", "0.0 m", "It never tipped forward enough"),
    (Beach.washboard, "-5~0~lively", "0.0 m", "It buried its nose"),
    (Beach.cove, "0~20~lively~jug.11.0~lemonade.16.0~iron.3.0", "5.7 m", "It buried its nose"),
  )
  expect result_of("/?beach={beach.name}&board={code}")[..2] == [distance, headline]
}

test "between waves, a dive or a capsize is blamed once it lasts half a second without a break" {
  var frames = Voyage(Craft(build(30, [(:jug, :belly(7))], legs: 40)), Beach.cove.surf()).frames
  blamed = each(Verdict.buried, Verdict.flipped)
  for at in 10..=69 {
    if at == 39 { continue }
    expect why_no_ride(frames) == :tail_heavy and not frames[at].sighting.is_on_face()
    edit sighting = frames[at].sighting
    if blamed == :buried { sighting.nose_depth = 13 } else { sighting.is_upright = false }
  }

  expect why_no_ride(frames) == blamed
}

test "a passing dip or tip doesn't hide the real mishap, and a dive may end in a flip" {
  (beach, code, ending) = each(
    (Beach.washboard, "-10~36~lively~jug.19.0~duck.4.0~brick.17.0", Verdict.flipped),
    (Beach.rinse, "4~14~lively~duck.14.0~brick.10.0", Verdict.buried),
    (
      Beach.suds,
      "36~25~lively~jug.19.0~softener.13.0~lemonade.10.0~dustpan.14.0~brick.15.0~sock.8.0",
      Verdict.buried,
    ),
  )
  craft = Craft(decoded(code))
  expect verdict(Voyage(craft, beach.surf()), Bath(craft).flotation, beach) == ending
}

test "with no ride, a capsize that comes just before a dive is the one blamed" with test_tabs {
  floats = "jug.15.0~lemonade.6.0~milk.17.0~duck.3.0"
  code = "-10~34~stiff~{floats}~baking_sheet.16.0~dustpan.18.0~saucepan.12.0~brick.0.0~sock.19.0"
  sightings = Voyage(Craft(decoded(code)), Beach.mangle.surf()).frames.map(it => it.sighting)
  capsize = sightings.find_where(it => not it.is_upright) else panic("it never capsized")
  expect sightings.find_where(it => it.nose_depth > 12) == capsize + 8
  expect result_of("/?beach=mangle&board={code}")
    == ["0.0 m", "It flipped", "Spread the floats toward both ends, or hang some weight lower."]
}

test "an ending tells why the ride ended, even if the wave takes hold again" with test_tabs {
  tab = open_tab("/?beach=suds&board=-8~0~slack~jug.14.0~baking_sheet.8.18~saucepan.2.0")
  tab.type("Time", tab.attribute("Time", "max") else panic("the slider has no end"))
  expect tab.texts(css(".commentary, .distance, .verdict h2"))
    == ["Wave 1 has hold of it", "20.1 m", "The wave left it behind"]
}
