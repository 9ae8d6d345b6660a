// Helpers for the tests that open the page with a GPU and look at its picture.
import shading { Vec2 }
import test_tabs { BrowserTab, TestColor, css, open_blank_tab, wait }

// At this size the whole city just fits, and a pixel is a pace and a half.
const window_width = 1280
const window_height = 720
const paces_per_pixel = 1.5

// Drawing in software is slow, so it's off until a test asks to `look`.
pub fn open_town() -> BrowserTab {
  tab = open_blank_tab()
  tab.add_gpu()
  tab.resize(window_width, window_height)
  tab.set_frame_rate(10)
  tab.visit("/")
  tab.set_gpu_drawing(false)
  tab
}

pub fn look(tab: BrowserTab) {
  tab.set_gpu_drawing(true)
  wait(200ms)
  tab.set_gpu_drawing(false)
}

// The color at a place in the city.
pub fn color(tab: BrowserTab, at: Vec2) -> TestColor {
  tab.color_at(css("canvas"), F64(at.x) / paces_per_pixel, F64(at.y) / paces_per_pixel)
}

// Whether a color is close to one that's written as in CSS.
pub fn is_like(seen: TestColor, hex: Int) -> Bool {
  differences = [seen.r - (hex >> 16), seen.g - ((hex >> 8) & 255), seen.b - (hex & 255)]
  differences.all(difference => difference.abs() <= 24)
}

fn spread(seen: TestColor) -> Int {
  max(seen.r, max(seen.g, seen.b)) - min(seen.r, min(seen.g, seen.b))
}

pub fn is_vivid(seen: TestColor) -> Bool { spread(seen) > 70 }

pub fn is_pale(seen: TestColor) -> Bool { spread(seen) < 40 and seen.r > 140 }
