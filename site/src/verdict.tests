import ./bath { Bath }
import ./beaches { Beach }
import ./board_code
import ./craft { Craft }
import ./design { Design }
import ./samples { build }

fn at_cove(design: Design) -> Verdict {
  craft = Craft(design)
  surf = Beach.cove.surf()
  verdict(Voyage(craft, surf), Bath(craft).flotation, surf.shore)
}

test "each way of failing is named" {
  expect at_cove(build(10, [(:brick, :deck(3))])) == :sank
  expect at_cove(build(25, [(:jug, :belly(1)), (:sock, :belly(8))])) == :toppled
  expect at_cove(Design.starter()) == :buried
  expect at_cove(build(10, [(:softener, :deck(6)), (:brick, :belly(1))], legs: 30)) == :flipped
  expect at_cove(build(30, [(:jug, :belly(7))], legs: 40)) == :tail_heavy
  expect at_cove(build(35, [(:milk, :belly(1)), (:tea_tray, :deck(2))])) == :draggy
  expect at_cove(build(15, [(:jug, :belly(4))])) == :dropped
}

test "a board that topples in the bath but stays upright at sea isn't said to have toppled" {
  code = "18~36~slack~jug.17.0~milk.8.0~tea_tray.7.8~saucepan.15.-8~brick.2.0"
  craft = Craft(board_code.decode(code) else panic("the code is wrong"))
  surf = Beach.rinse.surf()
  voyage = Voyage(craft, surf)
  expect Bath(craft).flotation == :capsizes
  expect voyage.frames.all(frame => frame.sighting.is_upright)
  expect verdict(voyage, :capsizes, surf.shore) == :tail_heavy
}

test "a slick board rides all the way in" {
  var design = build(25, [(:jug, :deck(2)), (:milk, :belly(8)), (:duck, :deck(3))])
  design.attach(:tea_tray, :belly(2))
  design.attach(:baking_sheet, :belly(5))
  expect at_cove(design) == :ashore
}

test "a ride that ends at the foot of the face has outrun the wave" {
  voyage = Voyage(Craft(build(15, [(:jug, :belly(4))])), Beach.cove.surf())
  ride = voyage.ride else panic("there was no ride")
  var frames = voyage.frames
  frames[ride.last].sighting.x = (frames[ride.last].sighting.face?.foot else 0) - 2
  expect how_ride_ended(frames, ride, 54.0) == :outran
}
