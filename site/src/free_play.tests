// Blowing a free bubble, and opening one by its code.
import test_tabs { BrowserTab, css, role, wait }
import ./helpers {
  click_and_wait, heading, listed, make_moves, moves_and_cells, open_bubble, open_code, open_page,
  par,
}
import ./stored { StoredTry, store_kept_try, store_stars }

with test_tabs

fn code(tab: BrowserTab) -> Text { tab.texts(css(".heading .code")).join("") }

fn choices(tab: BrowserTab) -> List<Text> { tab.texts(css(".free-play [aria-pressed=true]")) }

test "Blow opens a bubble of the chosen kind, and a reload keeps both it and the choices" {
  set_time_limit(120s)
  tab = open_page()
  tab.click("Bubbles")
  expect choices(tab) == ["Medium", "4 colors", "Tricky"]
  for choice in ["Small", "3 colors", "Gentle"] { tab.click(choice) }
  expect tab.is_visible("8 columns by 4 rows. You get par plus three moves.")
  tab.click("Blow")
  (blown, cells) = (code(tab), tab.texts(css(".now .cell")))
  expect blown.starts_with("S3G-") and heading(tab) == "Gentle {blown}"
  expect moves_and_cells(tab) == (par(tab) + 3, 32)
  expect tab.name_of(css(".now .cell:last-of-type")).starts_with("Column 8, row 1")
  expect tab.texts(css(".cycle li")) == ["gold", "rose", "sky", "gold"]

  tab.reload()
  expect code(tab) == blown and tab.texts(css(".now .cell")) == cells
  tab.click("Bubbles")
  expect choices(tab) == ["Small", "3 colors", "Gentle"]
  tab.click("Blow")
  expect code(tab).starts_with("S3G-") and code(tab) != blown
}

test "choices are kept without a Blow, through a typed code and a full storage" {
  set_time_limit(120s)
  tab = open_page()
  tab.click("Bubbles")
  tab.set_storage_full(each(false, true))
  for choice in ["Fiendish", "5 colors", "Large"] { tab.click(choice) }
  tab.click("Close")
  tab.set_storage_full(false)
  open_code(tab, "S3G-1")
  tab.reload()
  tab.click("Bubbles")
  expect choices(tab) == ["Large", "5 colors", "Fiendish"]
}

test "another tab has the choices and the muting without a reload" {
  set_time_limit(120s)
  (tab, other) = (open_page(), open_page())
  for button in ["Mute", "Bubbles", "Small", "Fiendish"] { tab.click(button) }
  expect other.is_visible("Unmute")
  other.click("Bubbles")
  expect choices(other) == ["Small", "4 colors", "Fiendish"]
}

test "Next bubble blows another of the kind that was won, whose stars aren't part of the 72" {
  set_time_limit(120s)
  tab = open_page()
  open_code(tab, "S3G-1")
  for _ in 0..par(tab) {
    for key in ["h", "enter"] { tab.press(key) }
    wait(2s)
  }

  click_and_wait(tab, "Next bubble")
  next = code(tab)
  expect next.starts_with("S3G-") and next != "S3G-1"
  make_moves(tab, [(0, 0)])
  tab.click("Bubbles")
  expect listed(tab) == ["Gentle {next} in progress 0 of 3 stars", "Gentle S3G-1 1 of 3 stars"]
  expect tab.is_visible("0 of 72 stars") and choices(tab) == ["Medium", "4 colors", "Tricky"]
}

// Every test's first draw is the same.
test "Blow passes over the codes that are in the list, though the tab slept through their saves" {
  set_time_limit(120s)
  are_listed = each(false, true)
  tab = open_page()
  tab.click("Bubbles")
  if are_listed {
    kept = StoredTry { level: "M4T-892430", help: "hinted", is_set_aside: true }
    store_kept_try(tab, kept, is_heard: false)
    store_stars(tab, [("M4T-892429", 1)], is_heard: false)
  }

  tab.click("Blow")
  expect code(tab) == if are_listed { "M4T-892431" } else { "M4T-892429" }
}

test "a typed code opens its bubble, which keeps its try like any other" {
  set_time_limit(120s)
  tab = open_page()
  open_code(tab, " m4t-2718 ")
  expect heading(tab) == "Tricky M4T-2718" and moves_and_cells(tab) == (par(tab) + 1, 50)
  make_moves(tab, [(0, 0)])
  left = moves_and_cells(tab)
  expect left.0 == par(tab)

  tab.reload()
  expect heading(tab) == "Tricky M4T-2718" and moves_and_cells(tab) == left
  if each(true, false) { open_bubble(tab, 1) }
  open_code(tab, "M4T-2718")
  expect moves_and_cells(tab) == left
  tab.click("Restart")
  expect moves_and_cells(tab).1 == 50
  tab.click("Undo")
  expect moves_and_cells(tab) == left
}

test "anything but a code is refused with a sentence, and changes nothing" {
  set_time_limit(120s)
  tab = open_page()
  make_moves(tab, [(1, 1)])
  before = tab.stored(:local, "games")
  tab.click("Bubbles")
  for typed in ["", "M6T-5", "X4T-5", "M4T-0", "M4T-007", "M4T-1000000", "2", "2027-01-08", "hur"] {
    tab.type("Code", typed)
    expect tab.count(role(:alert)) == 0
    tab.press_in("Code", "enter")
    expect tab.has_text(role(:alert), "That isn't a code. One looks like M4T-2718")
  }

  tab.click("Close")
  expect heading(tab) == "Bubble 1" and moves_and_cells(tab) == (4, 38)
  expect tab.stored(:local, "games") == before
}
