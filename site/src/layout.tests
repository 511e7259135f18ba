// That the page fits phones and windows of any size.
import test_tabs { css, open_blank_tab }
import ./helpers { canvas, open_game, open_page }
import ./stored { store_bests }

with test_tabs

test "the largest bubble and its buttons fit on the screen, as does the daily one" {
  set_time_limit(120s)
  bubble = each("Bubble 24, 0 stars", css(".daily"))
  (width, height) = each((360, 740), (844, 390), (820, 1100), (1366, 660), (683, 650))
  tab = open_page()
  tab.click("Bubbles")
  tab.click(bubble)
  tab.resize(width, height)
  expect not tab.overflows_horizontally(css("html"))
  for part in [canvas, css(".controls")] {
    box = tab.bounding_box(part)
    expect box.y >= 0.0 and box.y + box.height <= F64(height)
  }
}

test "the largest free bubble fits on a phone that has a touch screen, with its best" {
  set_time_limit(120s)
  (width, height) = each((360, 740), (844, 390))
  tab = open_blank_tab()
  tab.add_touch_screen()
  tab.set_frame_rate(3)
  tab.resize(width, height)
  store_bests(tab, [("L5F-999999", 10)])
  tab.visit("/?bubble=L5F-999999")
  expect tab.is_visible("Best 10") and not tab.overflows_horizontally(css("html"))
  expect not tab.overflows_horizontally(css(".controls button"))
  for part in [canvas, css(".controls")] {
    box = tab.bounding_box(part)
    expect box.y >= 0.0 and box.y + box.height <= F64(height)
  }
}

test "on a phone, each cell of the largest map is 24 pixels each way, with the bubble in view" {
  set_time_limit(120s)
  tab = open_game("24", [])
  tab.resize(360, 740)
  cells = tab.bounding_boxes(css(".now .cell"))
  expect cells.size == 60 and cells.all(box => box.width >= 24.0 and box.height >= 24.0)

  (bubble, map) = (tab.bounding_box(canvas), tab.bounding_box(css(".now .map")))
  expect bubble.y >= 0.0 and bubble.height >= 240.0 and not bubble.overlaps(map)
  expect map.y + map.height <= 740.0
}

// The style sheet changes its layout at whole numbers of rems, so this looks just past each one.
test "no window that's 320 pixels wide or more has to be scrolled sideways" {
  set_time_limit(120s)
  height = each(360, 577, 720, 1100)
  tab = open_game("24", [])
  for width in [320] + List.filled_by(36, i => 321 + 16 * i) {
    tab.resize(width, height)
    expect not tab.overflows_horizontally(css("html"))
  }
}
