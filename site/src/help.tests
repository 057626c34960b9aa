import test_tabs { css, open_tab }

with test_tabs

test "the help opens and closes, and keys don't reach the game behind it" {
  tab = open_tab("/")
  tab.click("How to play")
  expect tab.is_visible("Said only when there's no tie.")
  tab.press("a")
  tab.press("escape")
  expect not tab.is_visible("Said only when there's no tie.")
  expect tab.count(css(`.crate [aria-pressed="true"]`)) == 0
}
