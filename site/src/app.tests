import json
import test_tabs { css, wait }
import ./helpers { color_at, is_in_sight, is_water, open_game, paused }
import ./rules/gardener
import ./rules/saves { twentieth_day }

with test_tabs

test "the pools that the rain reaches are drawn full, and the one in the shade is drawn dry" {
  tab = open_game()
  wait(1s)
  expect is_water(color_at(tab, 465, 340)) and is_water(color_at(tab, 920, 468))
  expect not is_water(color_at(tab, 540, 510))
}

test "the mother is drawn at home once she has climbed the trunk, and then she leaves" {
  tab = open_game()
  wait(5s)
  at_home = color_at(tab, 153, 501)
  expect at_home.r > 200 and at_home.b < 140
  wait(2s)
  expect color_at(tab, 153, 501).a < 255
}

test "the page fits a phone, a tablet and a laptop" {
  (width, height) = each((360, 740), (820, 1100), (1024, 700))
  tab = open_game()
  tab.resize(width, height)
  expect not tab.overflows_horizontally(css("html"))
  picture = tab.bounding_box(css("#branch"))
  expect picture.y + picture.height <= F64(height)
}

test "the header and Undo are in sight, even on a narrow phone, whatever the forecast" {
  set_time_limit(2m)
  day = each(1, 2, 3, 4, 5, 6, 20)
  world = gardener.play_until(it => it.tick == (day - 1) * 900)
  tab = paused(open_game(save: json.encode(world), has_touch: each(true, false)))
  for (width, height) in [(320, 640), (360, 740), (381, 740), (390, 844), (1280, 720)] {
    tab.resize(width, height)
    expect not tab.overflows_horizontally(css("html"))
    for control in ["Undo", "4×", "Start over"] { expect is_in_sight(tab, control, width, height) }

    tomorrow = tab.bounding_box(css(".forecast li:nth-child(2)"))
    expect tomorrow.x + tomorrow.width <= tab.bounding_box(css(".segmented")).x
    expect not tab.overflows_horizontally(css(".forecast, .forecast li"))
  }
}

test "no part of the header covers another, in a window of any size" {
  set_time_limit(2m)

  // Day 4 has the widest forecast, and day 20 the widest line about the season.
  text = each(json.encode(gardener.play_until(it => it.tick == 2700)), twentieth_day)
  tab = paused(open_game(save: text, has_touch: each(true, false)))
  parts = css(".game > header :is(hgroup > *, .season, .forecast li, .segmented, .tools)")
  for width in [280, 320, 381, 412, 568, 601, 700, 900, 901, 932, 1024, 1100, 1280] {
    for height in [500, 900] {
      tab.resize(width, height)

      // Text that spills out of its box could cover something without the boxes' meeting.
      expect not tab.overflows_horizontally(parts)
      boxes = tab.bounding_boxes(parts)
      for i, box in boxes {
        expect box.x + box.width <= F64(width) and not boxes[..i].any(other => box.overlaps(other))
      }
    }
  }
}

test "on a small laptop, the tools stay beside the season and the forecast" {
  tab = open_game()
  tab.resize(1024, 700)
  season = tab.bounding_box(css(".season"))
  expect tab.bounding_box(css(".tools")).y < season.y + season.height
}

test "on a phone that's held sideways, the picture isn't taller than the screen" {
  tab = open_game(has_touch: true)
  tab.resize(844, 390)
  expect tab.bounding_box(css("#branch")).height <= 390.0
}

test "in a window of any shape, there's a finger's width beside the picture to scroll by" {
  tab = paused(open_game())
  for width in [320, 568, 667, 844, 900, 932, 1280] {
    for height in [320, 390, 600, 900] {
      tab.resize(width, height)
      picture = tab.bounding_box(css("#branch"))
      beside = max(picture.x, F64(width) - picture.x - picture.width)
      expect max(beside, F64(height) - picture.height) >= 44.0
    }
  }
}

test "nothing that's pressed at random breaks the page" {
  set_time_limit(2m)
  open_game().run_random_steps(40)
}
