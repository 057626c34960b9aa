import test_tabs { BrowserTab, css, open_blank_tab, open_tab }
import ./player { blank, coach, drawn, fill_in, pick_up, rule, square, tray }

with test_tabs

fn first_notes(tab: BrowserTab) -> List<Text> { tab.texts(css("#cell-1-1 .note")) }

test "the pencil notes possible places, and settles nothing" {
  tab = open_tab("/")
  tab.click("Pencil")
  fill_in(tab, "FF.. F...")
  fill_in(tab, "B...")
  expect first_notes(tab) == ["B", "F"] and tab.count(css(".note")) == 4
  expect tab.attribute(square(1, 1), "aria-label")
    == "Week 1, number 1: maybe Barefoot Radar or Foam Party Blues"
  expect drawn(tab) == blank and tab.count(css(".lines path, .broken")) == 0
  tab.click(square(1, 1))
  expect first_notes(tab) == ["F"]
}

test "placing a song hides its notes for that week, until the record is erased" {
  tab = open_tab("/")
  tab.click("Pencil")
  fill_in(tab, "B...")
  tab.click("Place")
  fill_in(tab, ".B..")
  expect first_notes(tab) == []
  tab.click("Erase")
  tab.click(square(1, 2))
  expect first_notes(tab) == ["B"]
  tab.click(square(1, 1))
  expect first_notes(tab) == []
}

test "a try that can't work says why, and isn't a move" {
  tab = open_tab("/")
  tab.click(square(1, 1))
  expect coach(tab) == "Pick up a record first, from the row above the chart."
  fill_in(tab, "D...")
  tab.click("Pencil")
  tab.click(square(1, 2))
  expect coach(tab) == "Deckchair Days already has a position in week 1."
  fill_in(tab, "A...")
  expect coach(tab) == "Pencil notes go in empty squares."
  tab.click("Undo")
  expect drawn(tab) == blank and tab.is_disabled("Undo")
}

test "picking up a record puts the eraser down, even if it was held before" {
  tab = open_tab("/")
  pick_up(tab, 'A')
  tab.click("Erase")
  tab.click("Pick up Arcade Angel")
  tab.click(square(1, 1))
  expect drawn(tab).starts_with("A...")
}

test "the pencil makes rulings in a tray, and Erase empties just that tray, in one move" {
  tab = open_tab("/")
  tab.click("Pencil")
  rule(tab, "AB", "in", 1)
  rule(tab, "C", "out", 1)
  expect tab.texts(css(".ruling")) == ["A", "B", "C"] and tab.count(css(".note")) == 0
  tab.click("Erase")
  tab.click(tray("in", 1))
  expect tab.texts(css(".ruling")) == ["C"] and tab.texts(css("#out-1 .ruling")) == ["C"]
  expect coach(tab) == "Choose a square to clear."
  tab.click("Undo")
  expect tab.texts(css("#in-1 .ruling")) == ["A", "B"]
}

test "another tape begins with Place, and an empty hand" {
  tab = open_tab("/")
  tab.click("Strike")
  pick_up(tab, 'C')
  chosen = css(`:is(.toolbar, .crate) [aria-pressed="true"]`)
  expect tab.count(chosen) == 2
  tab.click("Next tape")
  expect tab.texts(chosen) == ["Place"]
}

test "moves are undone and redone in order, and a new move ends the redoing" {
  tab = open_tab("/")
  fill_in(tab, "ABC.")
  tab.click("Undo")
  tab.click("Undo")
  tab.click("Redo")
  expect drawn(tab).starts_with("AB..")
  fill_in(tab, "...D")
  expect tab.is_disabled("Redo")
}

test "Undo goes back 1,000 moves, and no further" {
  set_time_limit(480s)
  tab = open_tab("/")
  pick_up(tab, 'A')
  for _ in 0..1001 { tab.click(square(1, 1)) }
  expect drawn(tab).starts_with("A...")
  undo = css(`[aria-label="Undo"]`)
  for _ in 0..999 { tab.click(undo) }
  expect tab.is_enabled(undo)
  tab.click(undo)
  expect tab.is_disabled(undo) and drawn(tab).starts_with("A...")
}

test "starting over asks first, and can be undone" {
  tab = open_tab("/")
  fill_in(tab, "AB..")
  tab.click("Start over")
  tab.click("Cancel")
  expect drawn(tab).starts_with("AB..")
  tab.click("Start over")
  tab.click("Clear the chart")
  expect drawn(tab) == blank
  tab.click("Undo")
  expect drawn(tab).starts_with("AB..")
}

test "a right click pencils without changing the tool" {
  tab = open_tab("/")
  pick_up(tab, 'C')
  tab.right_click(square(1, 1))
  tab.click(square(2, 1))
  expect first_notes(tab) == ["C"] and drawn(tab).starts_with(".... C...")
}

test "the tools fit a window of any width, with a mouse or a touch screen" {
  set_time_limit(120s)
  tab = open_blank_tab()
  if each(false, true) { tab.add_touch_screen() }
  tab.visit("/")
  for width in [320, 390, 481, 540, 594, 642, 897, 970, 1040] {
    tab.resize(width, 700)
    expect not tab.overflows_horizontally(css(".toolbar"))
      and tab.bounding_box("Undo").width >= 24.0
  }
}
