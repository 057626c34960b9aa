// What a player does and sees, for the page tests to share. A week is the number that's on the
// page, from 1, and not the program's Week, which samples.tests uses.
import test_tabs { BrowserTab, css }

// The answer to the first Breakfast tape. Each word is a week, from number one down.
pub const first_answer = "DBFE BEDF BEDA BDEC BEDC BDEC"

// That tape's chart, as `drawn` spells it with no records.
pub const blank = ".... .... .... .... .... ...."

pub fn square(week: Int, position: Int) -> Text { css("#cell-{week}-{position}") }

// The side is "in" or "out".
pub fn tray(side: Str, week: Int) -> Text { css("#{side}-{week}") }

pub fn pick_up(tab: BrowserTab, letter: u8) {
  sleeve = css(".crate .song-{letter - 'A'}")
  if tab.attribute(sleeve, "aria-pressed") != "true" { tab.click(sleeve) }
}

// Clicks each letter's record into its square, and skips a square that has a dot.
pub fn fill_in(tab: BrowserTab, weeks: Str) {
  for week, word in weeks.words().list() {
    for row, letter in word.bytes {
      if letter == '.' { continue }
      pick_up(tab, letter)
      tab.click(square(week + 1, row + 1))
    }
  }
}

// Makes or removes a strike for each letter, and goes back to placing records.
pub fn strike(tab: BrowserTab, letters: Str, week: Int, position: Int) {
  tab.click("Strike")
  for letter in letters.bytes {
    pick_up(tab, letter)
    tab.click(square(week, position))
  }

  tab.click("Place")
}

// Makes or removes an In or an Out for each letter.
pub fn rule(tab: BrowserTab, letters: Str, side: Str, week: Int) {
  for letter in letters.bytes {
    pick_up(tab, letter)
    tab.click(tray(side, week))
  }
}

// The records that are drawn, spelled the same way.
pub fn drawn(tab: BrowserTab) -> Text {
  positions = tab.count(css("[role=rowheader]"))
  var text = ""
  for week in 1..=6 {
    for position in 1..=positions {
      text.add(tab.texts(css("#cell-{week}-{position} .record text")).first() else ".")
    }

    text.push(' ')
  }

  text.trim()
}

pub fn coach(tab: BrowserTab) -> Text { tab.texts(css(".coach p")).join("") }
