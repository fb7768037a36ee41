import test_tabs { css, wait }
import ../helpers { open_game }

with test_tabs

test "following the first goal's advice meets it, and it stays met" {
  tab = open_game()
  expect tab.texts(css(".goal header > *")) == ["Link three pools", "0 of 7 done"]
  tab.type("Tilt", "15")
  wait(1s)
  expect tab.is_visible("Done: Link three pools")
  tab.type("Tilt", "0")
  wait(1s)
  expect tab.texts(css(".goal header > *")) == ["House three tadpoles at once", "1 of 7 done"]
  expect tab.count(css(".toast")) == 1
}
