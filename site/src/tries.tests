import random
import ./design { Bend }
import ./logbook { Logbook }

// At The Mangle, a ride of 45 m wins the dare if the nose isn't bent up.
fn board(nose: Int) -> Design {
  var design = Design()
  design.nose = Bend(nose)
  design
}

fn Tries.ride(edit self, nose: Int, centimeters: Int) {
  @enter(:mangle, board(nose), centimeters, :dropped)
}

fn Tries.numbers(self) -> List<Int> { @newest_first().map(row => row.number) }

fn Tries.row(self, number: Int) -> Try { @kept[number] }

fn with_no_rides(count: Int) -> Tries {
  var tries = Tries()
  for nose in 1..=count { tries.ride(nose, 0) }
  tries
}

test "a board that's launched again moves to the top, whatever spring it has in the basket" {
  var tries = with_no_rides(3)
  var slack = board(1)
  slack.spring = :slack
  tries.enter(:mangle, slack, 0, :dropped)
  expect tries.numbers() == [1, 3, 2] and tries.row(1).design == board(1)
}

test "a try with no ride isn't a best, and a number that's been dropped isn't used again" {
  var tries = with_no_rides(13)
  expect tries.numbers() == [13, 12, 11, 10, 9, 8, 7, 6, 5, 4, 3, 2]
  tries.ride(1, 0)
  expect tries.numbers() == [14, 13, 12, 11, 10, 9, 8, 7, 6, 5, 4, 3]
}

test "a tie for the best or the dare keeps the lower number, even if the other was launched first" {
  var tries = Tries()
  for (nose, centimeters) in [
    (-1, 4500), (-2, 4500), (21, 6000), (22, 6000), (-1, 4500), (21, 6000),
  ] {
    tries.ride(nose, centimeters)
  }

  for nose in 1..=12 { tries.ride(nose, 100) }
  expect tries.numbers() == [16, 15, 14, 13, 12, 11, 10, 9, 8, 7, 3, 1]
}

test "a best that the thirteenth try beats may be the one to go" {
  var tries = Tries()
  tries.ride(20, 900)
  for nose in 1..=11 { tries.ride(nose, 100) }
  tries.ride(21, 901)
  expect tries.numbers() == [13, 12, 11, 10, 9, 8, 7, 6, 5, 4, 3, 2]
}

test "pinning a try that has just been dropped keeps it, in place of the next in line" {
  var tries = with_no_rides(12)
  first = tries.row(1)
  tries.ride(13, 0)
  tries.pin(:mangle, first)
  expect tries.numbers() == [13, 12, 11, 10, 9, 8, 7, 6, 5, 4, 3, 1] and tries.pinned == 1
}

test "pinning a dropped try whose board has been launched since pins the new try" {
  var tries = with_no_rides(12)
  first = tries.row(1)
  for nose in [13, 1] { tries.ride(nose, 0) }
  tries.pin(:mangle, first)
  expect tries.numbers() == [14, 13, 12, 11, 10, 9, 8, 7, 6, 5, 4, 3] and tries.pinned == 14
}

test "the rival is the pinned try or else the newest, and never the board's own" {
  var tries = with_no_rides(3)
  expect [1, 3, 9].map(nose => tries.rival(board(nose))?.number else 0) == [3, 2, 3]
  tries.pin(:mangle, tries.row(1))
  expect [1, 3, 9].map(nose => tries.rival(board(nose))?.number else 0) == [3, 1, 1]
  expect with_no_rides(1).rival(board(1)) is none and Tries().rival(board(1)) is none
}

// There are few distances, so that ties are common.
fn distance_for(nose: Int) -> Int { [0, 4500, 900, 4600, 0, 4600, 4700][nose.floor_mod(7)] }

test "any run of launches and pins gives the list that a plain model does" (seed: u16) {
  var rng = random.new(seed), tries = Tries(), logbook = Logbook()

  // The model's rows are (number, nose), newest first.
  var rows = List<(Int, Int)>(), count = 0
  var pinned: Int? = none, best: (Int, Int)? = none, daring: (Int, Int)? = none
  for _ in 0..60 {
    nose = rng.below(24) - 10
    centimeters = distance_for(nose)
    tries.ride(nose, centimeters)
    logbook.enter(:mangle, board(nose), centimeters)
    if rows.find_where(row => row.1 == nose) is some(at) {
      again = rows.remove(at)
      rows.insert(0, again)
    } else {
      count += 1
      rows.insert(0, (count, nose))
      if centimeters > (best?.1 else 0) { best = (count, centimeters) }
      if nose <= 0 and centimeters > (daring?.1 else 4499) { daring = (count, centimeters) }
      if rows.size == 13 {
        safe = [pinned, best?.0, daring?.0]
        _ = rows.remove(rows.find_last_where(row => not safe.has(row.0)) else panic("all are safe"))
      }
    }

    if rng.below(5) == 0 {
      number = rows[rng.below(rows.size)].0
      if pinned == number { tries.unpin() } else { tries.pin(:mangle, tries.row(number)) }
      pinned = if pinned == number { none } else { number }
    }

    expect tries.newest_first().map(row => (row.number, Int(row.design.nose))) == rows
    rivals = rows.filter(row => row.1 != nose).map(row => row.0)
    expect tries.rival(board(nose))?.number
      == if pinned is some(number) and rivals.has(number) { pinned } else { rivals.first() }
    if logbook.best(:mangle) is some(kept) { expect tries.number_of(kept.design) is not none }
  }

  expect json.try_decode<Tries>(json.encode(tries)) == tries
}
