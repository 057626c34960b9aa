import test_tabs { BrowserTab, css, open_blank_tab, open_tab }
import ./player { coach, drawn, fill_in, pick_up, square }

with test_tabs

const blank = ".... .... .... .... .... ...."

fn first_notes(tab: BrowserTab) -> List<Text> { tab.texts(css("#cell-1-1 .note")) }

test "the pencil notes possible places, and settles nothing" {
  tab = open_tab("/")
  tab.click("Pencil")
  fill_in(tab, "FF.. F...")
  fill_in(tab, "B...")
  expect first_notes(tab) == ["B", "F"] and tab.count(css(".note")) == 4
  expect tab.attribute(square(1, 1), "aria-label")
    == "Week 1, number 1: maybe Barefoot Radar or Foam Party Blues"
  expect drawn(tab) == blank and tab.count(css(".lines path, .broken")) == 0
  tab.click(square(1, 1))
  expect first_notes(tab) == ["F"]
}

test "placing a song hides its notes for that week, until the record is erased" {
  tab = open_tab("/")
  tab.click("Pencil")
  fill_in(tab, "B...")
  tab.click("Place")
  fill_in(tab, ".B..")
  expect first_notes(tab) == []
  tab.click("Erase")
  tab.click(square(1, 2))
  expect first_notes(tab) == ["B"]
  tab.click(square(1, 1))
  expect first_notes(tab) == []
}

test "a try that can't work says why, and isn't a move" {
  tab = open_tab("/")
  tab.click(square(1, 1))
  expect coach(tab) == "Pick up a record first, from the row above the chart."
  fill_in(tab, "D...")
  tab.click("Pencil")
  tab.click(square(1, 2))
  expect coach(tab) == "Deckchair Days already has a position in week 1."
  fill_in(tab, "A...")
  expect coach(tab) == "Pencil notes go in empty squares."
  tab.click("Undo")
  expect drawn(tab) == blank and tab.is_disabled("Undo")
}

test "picking up a record puts the eraser down, even if it was held before" {
  tab = open_tab("/")
  pick_up(tab, 'A')
  tab.click("Erase")
  tab.click("Pick up Arcade Angel")
  tab.click(square(1, 1))
  expect drawn(tab).starts_with("A...")
}

test "moves are undone and redone in order, and a new move ends the redoing" {
  tab = open_tab("/")
  fill_in(tab, "ABC.")
  tab.click("Undo")
  tab.click("Undo")
  tab.click("Redo")
  expect drawn(tab).starts_with("AB..")
  fill_in(tab, "...D")
  expect tab.is_disabled("Redo")
}

test "starting over asks first, and can be undone" {
  tab = open_tab("/")
  fill_in(tab, "AB..")
  tab.click("Start over")
  tab.click("Cancel")
  expect drawn(tab).starts_with("AB..")
  tab.click("Start over")
  tab.click("Clear the chart")
  expect drawn(tab) == blank
  tab.click("Undo")
  expect drawn(tab).starts_with("AB..")
}

test "a right click pencils without changing the tool" {
  tab = open_tab("/")
  pick_up(tab, 'C')
  tab.right_click(square(1, 1))
  tab.click(square(2, 1))
  expect first_notes(tab) == ["C"] and drawn(tab).starts_with(".... C...")
}

test "the tools fit a window of any width, with a mouse or a touch screen" {
  set_time_limit(120s)
  tab = open_blank_tab()
  if each(false, true) { tab.add_touch_screen() }
  tab.visit("/")
  for width in [320, 390, 481, 540, 594, 642, 897, 970, 1040] {
    tab.resize(width, 700)
    expect not tab.overflows_horizontally(css(".toolbar"))
      and tab.bounding_box("Undo").width >= 24.0
  }
}
