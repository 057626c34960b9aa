// Choosing a tape, and keeping its chart across reloads and tabs.
import test_tabs { css, open_tab, wait }
import ./player { coach, drawn, fill_in, first_answer }
import ./saves { open_restored }

with test_tabs

test "records and notes outlast a reload" {
  tab = open_tab("/")
  fill_in(tab, "AB..")
  tab.click("Pencil")
  fill_in(tab, "..C.")
  tab.reload()
  expect drawn(tab).starts_with("AB..") and tab.texts(css("#cell-1-3 .note")) == ["C"]
}

test "each tape has its own chart, and Undo doesn't cross between them" {
  tab = open_tab("/")
  fill_in(tab, "AB..")
  tab.click("Next tape")
  expect drawn(tab).starts_with("....") and tab.is_disabled("Undo")
  fill_in(tab, "C...")
  tab.back()
  expect drawn(tab).starts_with("AB..") and tab.is_disabled("Undo")
}

test "a record from a larger show isn't carried into a smaller one" {
  tab = open_tab("/?show=midnight&tape=7")
  expect tab.count(css(".crate button")) == 10 and tab.count(css(".square")) == 36
  fill_in(tab, ".....J")
  tab.click(css("#breakfast"))
  expect tab.count(css(".crate button")) == 6 and tab.count(css(".square")) == 24
  expect coach(tab).starts_with("Read what the host said.")
  tab.click(css("#midnight"))
  expect tab.address() == "/?show=midnight&tape=7" and drawn(tab).starts_with(".....J")
}

// test/every_tape.sh pins every tape, but in native code, and not by way of its address.
test "a link always opens the same chart" {
  (show, number, answer) = each(
    ("breakfast", 999, "AFBD AFBC FABC ACBF CABF AFCE"),
    ("drivetime", 500, "AHDGB DAGBH GADEB GDBAC GBFDA BGFAD"),
    ("midnight", 12, "AFDBGC AFDCBJ AFCJDB AECFBJ ACEFIH EAFIHC"),
  )

  expect drawn(open_restored(show, number)) == answer
}

test "an address that names no real tape resumes the last one" {
  tab = open_tab("/?show=drivetime&tape=42")
  fill_in(tab, "A")
  tab.visit(each("/", "/?show=drivetime&tape=1000", "/?show=teatime"))
  expect tab.is_visible("Drivetime show, tape 42. Every word is true.")
}

test "it's the latest of several shows that's resumed" {
  tab = open_tab("/?show=midnight&tape=3")
  fill_in(tab, "A")
  tab.click(css("#drivetime"))
  fill_in(tab, "B")
  expect open_tab("/").is_visible("Drivetime show, tape 1. Every word is true.")
}

test "two tabs share a chart, and neither undoes the other's work" {
  (one, other) = (open_tab("/"), open_tab("/"))
  fill_in(one, "A...")
  fill_in(other, ".B..")
  wait(1s)
  expect drawn(one).starts_with("AB..") and one.is_disabled("Undo")
  other.click("Next tape")
  fill_in(other, "C...")
  wait(1s)
  expect drawn(one).starts_with("AB..")
}

test "starting over can still be undone after a move on another tape in another tab" {
  (one, other) = (open_tab("/?show=breakfast"), open_tab("/?show=drivetime"))
  fill_in(one, "AB..")
  one.click("Start over")
  one.click("Clear the chart")
  wait(1s)
  fill_in(other, "C")
  wait(1s)
  expect one.is_enabled("Undo")
  one.click("Undo")
  expect drawn(one).starts_with("AB..")
}

test "a restored tape is counted once, and can be played again" {
  tab = open_tab("/")
  fill_in(tab, first_answer)
  tab.click("Undo")
  tab.click("Redo")
  expect tab.texts(css(".dial small")) == ["easy · 1 done", "medium", "hard"]
  tab.reload()
  expect drawn(tab) == first_answer
  tab.click("Start over")
  tab.click("Clear the chart")
  tab.reload()
  expect tab.count(css(".placed")) == 0 and tab.is_visible("easy · 1 done")
}

test "the game goes on when storage is full" {
  tab = open_tab("/")
  tab.set_storage_full(true)
  fill_in(tab, "AB..")
  expect drawn(tab).starts_with("AB..") and tab.is_enabled("Undo")
}

test "the tape before the first is the last" {
  tab = open_tab("/")
  tab.click("Previous tape")
  expect tab.texts(css(".counter b")) == ["999"]
}

test "agreeing to start over doesn't clear a tape that Back has gone to meanwhile" {
  tab = open_tab("/")
  fill_in(tab, "A...")
  tab.click("Next tape")
  fill_in(tab, "B...")
  tab.click("Start over")
  tab.back()
  if tab.is_visible("Clear the chart") { tab.click("Clear the chart") }
  expect drawn(tab).starts_with("A...")
}
