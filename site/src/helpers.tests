// What the page tests share. Points are in the picture's units, whatever size it's shown at.
import test_tabs { BrowserTab, TestColor, css, open_blank_tab }

// Opens the page with few frames a second, so that a test can wait for minutes.
pub fn open_game() -> BrowserTab {
  tab = open_blank_tab()
  tab.resize(1280, 800)
  tab.set_frame_rate(4)
  tab.visit("/")
  tab
}

fn scale(tab: BrowserTab) -> F64 { tab.bounding_box(css("#branch")).width / 1100.0 }

pub fn color_at(tab: BrowserTab, x: Int, y: Int) -> TestColor {
  tab.color_at(css("#branch"), F64(x) * scale(tab), F64(y) * scale(tab))
}

pub fn is_water(color: TestColor) -> Bool { color.a == 255 and color.b > 180 and color.r < 160 }

// The selected pool's depth, its height, what fills it, where it spills and how fast it dries.
pub fn pool_facts(tab: BrowserTab) -> List<Text> { tab.texts(css(".pool .facts dd")) }

pub fn pool_title(tab: BrowserTab) -> Text { tab.texts(css(".pool h2")).join("") }
