import test_tabs { css, open_tab }
import ./player { drawn, open_restored, square }

with test_tabs

test "a record can be dragged to a square, and dropping it there again leaves it" {
  tab = open_tab("/")
  for _ in 0..2 {
    tab.drag("Pick up Echo Motel", square(1, 4))
    expect drawn(tab).starts_with("...E")
  }
}

test "a drag that misses places nothing, and nor does a file that's dropped later" {
  tab = open_tab("/")
  tab.drag("Pick up Echo Motel", css("h1"))
  tab.add_file("notes.txt", "text/plain", "la la".bytes)
  tab.drop_files(square(1, 1), ["notes.txt"])
  expect tab.count(css(".placed")) == 0
}

test "dropping a record on its own pencil note leaves the note" {
  tab = open_tab("/")
  tab.click("Pencil")
  for _ in 0..2 {
    tab.drag("Pick up Echo Motel", square(1, 4))
    expect tab.texts(css(".note")) == ["E"]
  }
}

test "on a restored chart, a letter picks up its own record, and not the square's" {
  tab = open_restored("breakfast", 1)
  tab.press_in(square(1, 1), "a")
  expect tab.texts(css(`.crate [aria-pressed="true"] b`)) == ["Arcade Angel"]
}
