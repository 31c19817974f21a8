// Taking a friend's board, and getting one's own back.
import json
import random
import test_tabs { BrowserTab, css, open_blank_tab, open_tab }
import ./design { Bend, Design }
import ./helpers/playing {
  go_back, launch, new_tab, set_unseen_spring, skip, take_and_launch, take_board, try_noses,
}
import ./helpers/reading { aboard, pegs_won }
import ./helpers/samples { daring_link, decoded, duck_link, rinse_link }
import ./set_aside { SetAside }

with test_tabs

const jug_link = "/?beach=suds&board=15~0~lively~jug.13.0"
const offer = "Rebuild the board you set aside"

const my_board: List<Text> = [
  "20°",
  "20°",
  "Detergent jug: Beneath, 30 cm back",
  "Lemonade bottle: Beneath, 45 cm forward",
  "Tea tray: Beneath, 15 cm back",
  "Sliding iron: On top, 15 cm back",
]

fn build_my_board() -> BrowserTab {
  tab = open_tab("/")
  tab.click("Tea tray")
  tab.type("Nose bend", "20")
  tab
}

// The nose, the legs, and each thing with its strap.
fn on_the_line(tab: BrowserTab) -> List<Text> {
  var board: List<Text> = ["{tab.value("Nose bend")}°", "{tab.value("Legs open")}°"]
  for label in aboard(tab) {
    tab.click("{label}, on the board")
    board.push("{label}: {tab.value("Place")}")
  }

  board
}

test "taking a friend's board can be undone" {
  tab = open_tab("/")
  tab.type("Nose bend", "33")
  take_board(tab, rinse_link)
  expect tab.value("Nose bend") == "0"
  tab.click("Undo")
  expect tab.value("Nose bend") == "33"
}

test "a board that a friend's replaces outlasts its tab, and rebuilding it is one step to undo" {
  closed = build_my_board()
  take_board(closed, duck_link)
  closed.close()

  tab = open_tab("/")
  ducks_board: List<Text> = ["5°", "5°", "Rubber duck: On top, 45 cm back"]
  expect on_the_line(tab) == ducks_board
  tab.click(offer)
  expect on_the_line(tab) == my_board and not tab.is_visible(offer)
  tab.click("Undo")
  expect on_the_line(tab) == ducks_board and tab.is_visible(offer) and tab.is_disabled("Undo")
}

test "a friend's board is set aside in its turn only once it has been changed" {
  tab = build_my_board()
  take_board(tab, duck_link)
  tab.reload()
  take_board(tab, jug_link)
  tab.click(offer)
  expect on_the_line(tab) == my_board

  tab.click("Undo")
  tab.type("Nose bend", "16")
  take_board(tab, duck_link)
  tab.click(offer)
  expect on_the_line(tab) == ["16°", "0°", "Detergent jug: Beneath, in the middle"]
}

test "only watching a friend's ride sets nothing aside" {
  tab = build_my_board()
  tab.visit(duck_link)
  go_back(tab)
  expect on_the_line(tab) == my_board and not tab.is_visible(offer)
  tab.click("Strip it")
  expect not tab.is_visible(offer)
}

test "a board that a friend's replaces comes back with its spring and its tilts too" {
  code = "-4~37~stiff~milk.18.0~tea_tray.7.8~saucepan.15.-20~iron.6.0~brick.19.0"
  mine = decoded(code)
  closed = open_blank_tab()
  closed.store(:local, "ironing-board.design", json.encode(mine))
  take_board(closed, duck_link)
  closed.close()

  tab = open_tab("/")
  tab.click(offer)
  launch(tab)
  skip(tab)
  tab.click("Copy a link to this ride")
  expect (tab.copied() else "").ends_with("&board={code}")
}

// Players' browsers have this key and these fields, whatever the code calls them.
const saved_key = "ironing-board.shelf"

const saved_before = `{"board":{"nose":33,"legs":0,"spring":"lively","fittings":[]},"last_taken":{"nose":5,"legs":0,"spring":"lively","fittings":[]}}`

test "a board that an earlier version set aside still opens, and is saved in the same form" {
  tab = open_blank_tab()
  tab.store(:local, saved_key, saved_before)
  build_elsewhere(tab, 5, false)

  // The board on the line is the last friend's board, so it doesn't replace the one set aside.
  take_board(tab, bare_link(7))
  expect tab.stored(:local, saved_key) == saved_before.replace(`"nose":5`, `"nose":7`)
  tab.click(offer)
  expect tab.value("Nose bend") == "33"
}

test "rebuilding the board that was set aside changes no beach, best or peg" {
  tab = build_my_board()
  launch(tab)
  take_and_launch(tab, rinse_link)
  go_back(tab)
  tab.click(offer)
  expect tab.texts(css("[role=tab][aria-selected=true], .best"))
    == ["Long Rinse", "Best here: 18.2 m"]
  expect pegs_won(tab) == 1 and on_the_line(tab) == my_board
}

test "tabs that are open together share the one board that's set aside" {
  first = build_my_board()
  second = open_tab("/")
  second.click("Strip it")
  take_board(first, duck_link)
  second.click(offer)
  expect on_the_line(second) == my_board

  second.type("Nose bend", "7")
  take_board(second, jug_link)
  first.click(offer)
  expect first.value("Nose bend") == "7"
}

test "a link's tab that was opened before my board was built still sets my board aside" {
  first = open_tab("/")
  second = open_tab(duck_link)
  first.click("Tea tray")
  first.type("Nose bend", "20")
  first.close()
  second.click("Tinker with this one instead")
  second.click(offer)
  expect on_the_line(second) == my_board
}

test "a tab that slept while my board was built sets it aside too, and Undo brings it back" {
  tab = open_tab(duck_link)
  build_elsewhere(tab, 33, false)
  tab.click("Tinker with this one instead")
  expect nose_set_aside(tab) == 33
  tab.click("Undo")
  expect tab.value("Nose bend") == "33" and tab.is_disabled("Undo")
}

test "taking a board that another tab has built too is no step to undo, and sets nothing aside" {
  tab = open_tab(bare_link(33))
  build_elsewhere(tab, 33, false)
  tab.click("Tinker with this one instead")
  expect on_the_line(tab) == ["33°", "0°"] and tab.is_disabled("Undo")
  expect nose_set_aside(tab) is none and tab.stored(:session, "ironing-board.tab.design") is none
}

test "with no room to save, my board is still offered until a reload, and a notice says so" {
  tab = build_my_board()
  tab.visit(duck_link)
  tab.set_storage_full(true)
  tab.click("Tinker with this one instead")
  expect tab.has_text(css("#notices"), "couldn't be saved")
  tab.click(offer)
  expect on_the_line(tab) == my_board
}

test "a friend's board is just as it came if only the spring of an iron in the basket was changed" {
  tab = build_my_board()
  take_board(tab, duck_link)
  set_unseen_spring(tab, "Stiff")
  take_board(tab, jug_link)
  tab.click(offer)
  expect on_the_line(tab) == my_board
}

type Step = bend | tinker | watch | rebuild | reload | new_tab

fn link_to(nose: Int) -> Text { rinse_link.replace("board=0", "board={nose}") }

test "whatever is built, watched or taken, the right board stays set aside" {
  set_time_limit(3m)
  var rng = random.new(each(1, 2))
  var tab = open_tab("/")
  var line = 0, aside: Int? = none, last_friends: Int? = none
  steps = Step.all[..] + [Step.tinker, :tinker]
  for _ in 0..30 {
    // The boards differ only in their noses, and there are few, so that two are often the same.
    nose = rng.below(4)
    match steps[rng.below(steps.size)] {
      :bend => {
        tab.type("Nose bend", "{nose}")
        line = nose
      }
      :tinker => {
        take_board(tab, link_to(nose))
        if line != nose and (aside is none or line != last_friends) { aside = line }
        (line, last_friends) = (nose, nose)
      }
      :watch => {
        tab.visit(link_to(nose))
        go_back(tab)
      }
      :rebuild => if aside is some(kept) and kept != line {
        tab.click(offer)
        line = kept
      }
      :reload => tab.reload()
      :new_tab => {
        tab.close()
        tab = open_tab("/")
      }
    }

    expect tab.value("Nose bend") == "{line}"
    expect tab.is_visible(offer) == (aside is not none and aside != line)
    if aside is some(kept) and kept != line {
      tab.click(offer)
      expect tab.value("Nose bend") == "{kept}"
      tab.click("Undo")
    }
  }
}

// These boards have no iron, so all that a player can see of one is its nose.
fn bare_link(nose: Int) -> Text { "/?beach=cove&board={nose}~0~lively" }

fn nose_set_aside(tab: BrowserTab) -> Int? {
  saved = json.decode<SetAside>(try tab.stored(:local, saved_key))
  (try saved.board).nose
}

// Saves a board as another tab would. A tab that's asleep doesn't hear of it.
fn build_elsewhere(tab: BrowserTab, nose: Int, is_heard: Bool) {
  var board = Design()
  board.nose = Bend(nose)
  tab.store(:local, "ironing-board.design", json.encode(board), is_heard: is_heard)
}

test "whatever this tab and others have done before a board is taken, it's mine that's set aside" {
  set_time_limit(3m)
  var rng = random.new(each(1, 2))
  var tab = new_tab()
  take_board(tab, bare_link(3))
  var own: Int? = 3, newest = 3, aside = 0, last_friends = 3
  for round in 0..15 {
    if rng.below(2) == 0 {
      tab.close()
      (tab, own) = (new_tab(), none)
    }

    match rng.below(4) {
      0 => {
        tab.type("Nose bend", "{10 + round}")
        (own, newest) = (10 + round, 10 + round)
      }
      1 => {
        set_unseen_spring(tab, "Slack")
        newest = tab.value("Nose bend").to_int() else panic("the nose isn't a number")
        own = newest
      }
      else => {}
    }

    friends = rng.below(4)
    tab.visit(bare_link(friends))
    if rng.below(2) == 0 {
      newest = 30 + round
      build_elsewhere(tab, newest, rng.below(2) == 0)
    }

    tab.click("Tinker with this one instead")
    mine = own else newest
    if mine != friends and mine != last_friends { aside = mine }
    if mine != friends { (own, newest) = (friends, friends) }
    last_friends = friends
    expect tab.value("Nose bend") == "{friends}" and nose_set_aside(tab) == aside
  }
}

test "rebuilding a try during a friend's ride sets nothing aside" {
  tab = new_tab()
  try_noses(tab, [0, 20])
  tab.visit(daring_link)
  tab.click("Rebuild try 1")
  expect tab.value("Nose bend") == "0" and not tab.is_visible(offer)
  tab.click("Undo")
  expect tab.value("Nose bend") == "20"
}
