import test_tabs { css, open_tab, wait }
import ./player { coach, drawn, fill_in, first_answer, rule, strike }

with test_tabs

test "a hint points to a square and its remark, and gives the song only when asked" {
  tab = open_tab("/")
  tab.click("Hint")
  expect coach(tab)
    == "Your chart and the highlighted remark are enough to settle number 1 in week 2."
  expect tab.attribute(css(".hinted"), "aria-label") == "Week 2, number 1: empty"
  expect tab.texts(css(".cited")) == ["A second straight week at number one for Barefoot Radar."]
  tab.click("Reveal it")
  expect drawn(tab) == ".... B... .... .... .... ...."
  expect tab.count(css(".hinted, .cited")) == 0
}

test "a hint finds a mistake that no single remark shows" {
  tab = open_tab("/")
  fill_in(tab, "D.A.")
  expect tab.count(css(".broken")) == 0
  tab.click("Hint")
  expect coach(tab) == "Arcade Angel wasn't number 3 in week 1."
  tab.click("Take it off")
  expect drawn(tab).starts_with("D...")
}

test "a hint reports a wrong strike, once there's no wrong record" {
  tab = open_tab("/")
  strike(tab, "D", 3, 3)
  expect tab.texts(css(".broken")) == ["At number three, turn it up for Deckchair Days."]
  tab.click("Hint")
  expect coach(tab) == "Your strike for Deckchair Days at number 3 in week 3 is wrong."
  expect tab.attribute(css(".hinted"), "id") == "cell-3-3"
  tab.click("Take it off")
  expect tab.count(css(".ruling, .placed")) == 0 and tab.is_disabled("Start over")
  tab.click("Undo")
  fill_in(tab, "A...")
  tab.click("Hint")
  expect coach(tab) == "Arcade Angel wasn't number 1 in week 1."
}

test "a hint takes off a wrong In or Out, and leaves the right one beside it" {
  tab = open_tab("/")
  (side, label, left) =
    each(("in", "In for Arcade Angel", "B"), ("out", "Out for Barefoot Radar", "A"))
  rule(tab, "AB", side, 1)
  tab.click("Hint")
  expect coach(tab) == "Your {label} in week 1 is wrong."
  expect tab.attribute(css(".hinted"), "id") == "{side}-1"
  tab.click("Take it off")
  expect tab.texts(css(".ruling")) == [left]
}

test "a hint goes when a ruling is made or removed" {
  tab = open_tab("/")
  for _ in 0..2 {
    tab.click("Hint")
    expect tab.is_visible("Reveal it")
    rule(tab, "B", "in", 1)
    expect not tab.is_visible("Reveal it")
  }
}

test "a hint outlasts a pencil note, but not a change of tape" {
  tab = open_tab("/")
  tab.click("Hint")
  tab.click("Pencil")
  fill_in(tab, "A...")
  expect tab.is_visible("Reveal it")
  tab.click("Next tape")
  expect not tab.is_visible("Reveal it")
}

test "a hint goes when the record that it rested on is undone" {
  tab = open_tab("/")
  fill_in(tab, "D...")
  tab.click("Hint")
  tab.click("Undo")
  expect tab.count(css(".hinted")) == 0
}

test "a hint goes when a record is replaced, in this tab or another" {
  (one, other) = (open_tab("/"), open_tab("/"))
  fill_in(one, "D...")
  wait(1s)
  one.click("Hint")
  expect one.is_visible("Reveal it")
  if each(true, false) { fill_in(one, "A...") } else { fill_in(other, "A...") }
  wait(1s)
  expect drawn(one).starts_with("A...") and not one.is_visible("Reveal it")
}

test "hints finish the tape, and each names its square and counts its remarks" {
  tab = open_tab("/")
  var most_cited = 0
  for _ in 0..24 {
    tab.click("Hint")
    cited = tab.count(css(".cited"))
    most_cited = max(most_cited, cited)
    expect coach(tab).contains(match cited {
      0 => "own rules"
      1 => "the highlighted remark "
      else => "the {cited} highlighted remarks"
    })

    id = tab.attribute(css(".hinted"), "id") else panic("a hint marks a square")
    [_, week, position] = id.split('-').list() else panic("a square's id has three parts")
    expect coach(tab).ends_with(" number {position} in week {week}.")
    tab.click("Reveal it")
  }

  expect drawn(tab) == first_answer and most_cited > 1
}

test "a broken remark that's out of sight can be brought into view" {
  tab = open_tab("/")
  tab.resize(390, 700)
  fill_in(tab, "C...")
  expect tab.bounding_box(css(".broken")).y > 700.0
  tab.click("Show the remark")
  wait(1s)
  expect tab.bounding_box(css(".broken")).y < 680.0
}
