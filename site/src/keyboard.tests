import test_tabs { css, open_tab }
import ./player { drawn, square }

with test_tabs

test "arrows move, letters place, Shift pencils and Backspace clears" {
  tab = open_tab("/")
  tab.focus(square(1, 1))
  for key in "up left d down b right a backspace down shift+f".words() { tab.press(key) }
  expect drawn(tab) == "DB.. .... .... .... .... ...."
  expect tab.is_focused(square(2, 3)) and tab.texts(css("#cell-2-3 .note")) == ["F"]
}

test "a letter that isn't on this tape, or that comes with Ctrl, places nothing" {
  tab = open_tab("/")
  tab.press_in(square(1, 1), each("g", "ctrl+c"))
  expect tab.count(css(".placed")) == 0
}

test "outside the grid, a letter only picks up its record" {
  tab = open_tab("/")
  tab.press("e")
  expect tab.attribute("Pick up Echo Motel", "aria-pressed") == "true"
  expect tab.count(css(".placed")) == 0
}

test "there are keys for the pencil, undo, redo and a hint" {
  tab = open_tab("/")
  tab.focus(square(1, 1))
  for key in "p a b c ctrl+z ctrl+z ctrl+shift+z ?".words() { tab.press(key) }
  expect tab.texts(css(".note")) == ["A", "B"] and tab.is_visible("Reveal it")
}

test "the grid keeps a tab stop when it shrinks" {
  tab = open_tab("/?show=midnight")
  tab.focus(square(6, 6))
  tab.click(css("#breakfast"))
  expect tab.count(css(`.square[tabindex="0"]`)) == 1
}

test "P puts the pencil down again" {
  tab = open_tab("/")
  for key in ["p", "p"] { tab.press(key) }
  expect tab.attribute("Place", "aria-pressed") == "true"
}

test "a long press of Backspace lifts a record, and leaves the notes that were under it" {
  tab = open_tab("/")
  tab.focus(square(1, 1))
  for key in ["shift+a", "shift+b", "b"] { tab.press(key) }
  tab.key_down("backspace")
  tab.key_repeat("backspace")
  tab.key_up("backspace")
  expect tab.texts(css(".note")) == ["A", "B"]
}

// What the page shows after a key is held on a square that has a record over a note.
fn screen_after_holding(key: Str, repeats: Int) -> Text {
  tab = open_tab("/", browser: "with {repeats} repeats")
  tab.focus(square(1, 1))
  for setup in ["shift+a", "b"] { tab.press(setup) }
  tab.key_down(key)
  for _ in 0..repeats { tab.key_repeat(key) }
  tab.key_up(key)
  tab.screen()
}

test "a key that's held down counts once" {
  shortcut_keys = commands.map(command => command.keys).filter(keys => not keys.starts_with("mod+"))
  keys = "{shortcut_keys.join(" ")} a b c d e f backspace delete enter space escape"
  key = each(keys.words().list())
  expect screen_after_holding(key, 1) == screen_after_holding(key, 0)
}

test "the arrows and Undo do repeat" {
  tab = open_tab("/")
  tab.focus(square(1, 1))
  for key in "a down b down c".words() { tab.press(key) }
  for key in ["right", "ctrl", "z"] {
    tab.key_down(key)
    tab.key_repeat(key)
  }

  expect tab.is_focused(square(3, 3)) and drawn(tab).starts_with("A...")
}
