// The game as a whole. Each part of the page has a file of its own tests.
import test_tabs { css, open_tab }
import ./helpers/playing { go_back, launch, skip }
import ./helpers/reading { pegs_won }

with test_tabs

// README.md gives this as its example.
test "a first try buries its nose, and taking the advice wins a peg" {
  tab = open_tab("/")
  launch(tab)
  skip(tab)
  expect tab.is_visible("Bend the nose up, or move weight back and floats forward.")
  expect tab.is_visible("It buried its nose") and tab.texts(css(".distance")) == ["5.7 m"]
  expect tab.texts(css(".news span")) == ["New best"] and pegs_won(tab) == 0

  go_back(tab)
  tab.type("Nose bend", "20")
  expect tab.is_visible("Nose 0° → 20°")
  launch(tab)
  expect pegs_won(tab) == 0 and tab.texts(css(".best")) == ["Best here: 5.7 m"]
  expect tab.texts(css(".distance")) == ["0.0 m"]
  skip(tab)
  expect tab.is_visible("The wave left it behind") and tab.texts(css(".distance")) == ["35.1 m"]
  expect tab.is_visible("29.4 m further than try 1")
  expect tab.texts(css(".news span")) == ["New best", "1 peg won"] and pegs_won(tab) == 1
  expect tab.texts(css(".goals .won:has(svg)")) == ["Ride 15 m (won)"]
  expect tab.texts(css(".best")) == ["Best here: 35.1 m"]
  expect tab.count(css("[aria-label='1 of 3 pegs']")) == 1
  expect tab.count(css("[aria-label='0 of 3 pegs']")) == 4

  // The same ride again is no news.
  go_back(tab)
  launch(tab)
  skip(tab)
  expect tab.texts(css(".distance")) == ["35.1 m"] and tab.count(css(".news span")) == 0
}

test "clicking about at random never breaks the page" {
  set_time_limit(3m)
  tab = open_tab("/")
  tab.set_frame_rate(2)
  tab.run_random_steps(60)
}
