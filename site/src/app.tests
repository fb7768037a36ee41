import test_tabs { wait }
import ./helpers { color_at, is_water, open_game }

with test_tabs

test "the pools that the rain reaches are drawn full, and the one in the shade is drawn dry" {
  tab = open_game()
  wait(1s)
  expect is_water(color_at(tab, 465, 340)) and is_water(color_at(tab, 920, 468))
  expect not is_water(color_at(tab, 540, 510))
}

test "the mother is drawn at home once she has climbed the trunk, and then she leaves" {
  tab = open_game()
  wait(5s)
  at_home = color_at(tab, 153, 501)
  expect at_home.r > 200 and at_home.b < 140
  wait(2s)
  expect color_at(tab, 153, 501).a < 255
}
