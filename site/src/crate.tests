import test_tabs { BrowserTab, css, open_tab }
import ./player { drawn, square }
import ./saves { open_restored }

with test_tabs

test "a record can be dragged to a square, and dropping it there again leaves it" {
  tab = open_tab("/")
  for _ in 0..2 {
    tab.drag("Pick up Echo Motel", square(1, 4))
    expect drawn(tab).starts_with("...E")
  }
}

test "a drag that misses places nothing, and nor does a file that's dropped later" {
  tab = open_tab("/")
  tab.drag("Pick up Echo Motel", css("h1"))
  tab.add_file("notes.txt", "text/plain", "la la".bytes)
  tab.drop_files(square(1, 1), ["notes.txt"])
  expect tab.count(css(".placed")) == 0
}

test "dropping a record on its own pencil note leaves the note" {
  tab = open_tab("/")
  tab.click("Pencil")
  for _ in 0..2 {
    tab.drag("Pick up Echo Motel", square(1, 4))
    expect tab.texts(css(".note")) == ["E"]
  }
}

test "on a restored chart, a letter picks up its own record, and not the square's" {
  tab = open_restored("breakfast", 1)
  tab.press_in(square(1, 1), "a")
  expect in_hand(tab) == ["Arcade Angel"]
}

// Events stand in for the drag, since a real one needs Chromium, which is slow.
fn drop(tab: BrowserTab, title: Str, target: Str) {
  tab.fire_event("Pick up {title}", "dragstart")
  tab.fire_event(target, "drop")
  tab.fire_event("Pick up {title}", "dragend")
}

fn in_hand(tab: BrowserTab) -> List<Text> { tab.texts(css(`.crate [aria-pressed="true"] b`)) }

test "a dropped record is on its square and in hand, whatever the tool and whatever was there" {
  tab = open_tab("/")
  (tool, typed) =
    (each("Place", "Pencil", "Strike", "Erase"), each("", "a", "b", "shift+a", "shift+b", "x a x"))
  for key in typed.words() { tab.press_in(square(1, 1), key) }
  tab.click(tool)
  drop(tab, "Arcade Angel", square(1, 1))
  is_refused = tool is "Pencil" | "Strike" and typed == "b"
  expect tab.name_of(square(1, 1)).contains("Arcade Angel") != is_refused
  expect in_hand(tab) == ["Arcade Angel"]
}

test "any record that's typed or dropped on a restored chart is picked up, and changes nothing" {
  tab = open_restored("breakfast", 1)
  way = each("letter", "capital", "drop")
  for title in tab.texts(css(".crate b")) {
    letter = title.first_bytes(1).lower_ascii()
    match way {
      "letter" => tab.press_in(square(1, 1), letter)
      "capital" => tab.press_in(square(1, 1), "shift+{letter}")
      else => drop(tab, title, square(1, 1))
    }

    expect in_hand(tab) == [title] and tab.is_visible("The chart is restored!")
  }
}
