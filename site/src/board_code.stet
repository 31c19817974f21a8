// A design as a short text for a link, such as "15~20~lively~jug.11.0~iron.3.0". That's the nose,
// the legs and the spring, and then each item with the number of its spot and its tilt.
import ./basket { Item }
import ./design { Bend, Design, Spread, Spring, Tilt, all_spots }

pub fn encode(design: Design) -> Text {
  var code = "{design.nose}~{design.legs}~{design.spring.name}"
  for item in design.attached() {
    fitting = design.fittings.get(item) else continue
    place = all_spots().find(fitting.spot) else panic("a spot has no number")
    code.add("~{item.name}.{place}.{fitting.tilt}")
  }

  code
}

// A code that breaks any rule of the workshop gives none.
pub fn decode(code: Str) -> Design? {
  words = code.split('~').list()
  [nose, legs, spring, ..] = words else return none
  var design = Design()
  design.nose = try Bend.of(try nose.to_int())
  design.legs = try Spread.of(try legs.to_int())
  design.spring = try Spring.from_name(spring)
  for word in words[3..] {
    [name, place, degrees] = word.split('.').list() else return none
    item = try Item.from_name(name)
    spots = all_spots()
    if design.has(item) or not design.attach(item, try spots.get(try place.to_int())) {
      return none
    }

    tilt = try Tilt.of(try degrees.to_int())
    if tilt != 0 and not item.can_tilt() { return none }
    design.tilt(item, tilt)
  }

  design
}
