import test_tabs { css, open_tab }

// The headline and the advice that a link's ride ends with.
fn told(link: Str) -> (Text, Text) {
  tab = open_tab(link)
  tab.click("Skip to the result")
  (tab.texts(css(".verdict h2"))[0], tab.texts(css(".verdict p"))[0])
}

test "a bare board isn't told to fold, bend or move what it can't" with test_tabs {
  (link, headline, advice) = each(
    (
      "/?beach=suds&board=-4~0~lively",
      "The waves rolled under it",
      "It dragged too much to be caught. Lift the felt clear with floats beneath, or try a scoop.",
    ),
    ("/?beach=washboard&board=45~0~slack", "It buried its nose", "Add a float near the nose."),
    (
      "/?beach=cove&board=30~38~lively",
      "It never tipped forward enough",
      "It sat on its tail while the waves rolled under. Add a float near the tail.",
    ),
  )
  expect told(link) == ("{headline}", "{advice}")
}
