import json
import test_tabs { BrowserTab, css, open_tab, wait }
import ./board { Mark }
import ./player { coach, drawn, fill_in, first_answer, open_restored }
import ./samples { a, b, c, d, g, mark }

with test_tabs

test "records and notes outlast a reload" {
  tab = open_tab("/")
  fill_in(tab, "AB..")
  tab.click("Pencil")
  fill_in(tab, "..C.")
  tab.reload()
  expect drawn(tab).starts_with("AB..") and tab.texts(css("#cell-1-3 .note")) == ["C"]
}

test "each tape has its own chart, and Undo doesn't cross between them" {
  tab = open_tab("/")
  fill_in(tab, "AB..")
  tab.click("Next tape")
  expect drawn(tab).starts_with("....") and tab.is_disabled("Undo")
  fill_in(tab, "C...")
  tab.back()
  expect drawn(tab).starts_with("AB..") and tab.is_disabled("Undo")
}

test "a record from a larger show isn't carried into a smaller one" {
  tab = open_tab("/?show=midnight&tape=7")
  expect tab.count(css(".crate button")) == 10 and tab.count(css(".square")) == 36
  fill_in(tab, ".....J")
  tab.click(css("#breakfast"))
  expect tab.count(css(".crate button")) == 6 and tab.count(css(".square")) == 24
  expect coach(tab).starts_with("Read what the host said.")
  tab.click(css("#midnight"))
  expect tab.address() == "/?show=midnight&tape=7" and drawn(tab).starts_with(".....J")
}

// test/every_tape.sh pins every tape, but in native code, and not by way of its address.
test "a link always opens the same chart" {
  (show, number, answer) = each(
    ("breakfast", 999, "AFBD AFBC FABC ACBF CABF AFCE"),
    ("drivetime", 500, "AHDGB DAGBH GADEB GDBAC GBFDA BGFAD"),
    ("midnight", 12, "AFDBGC AFDCBJ AFCJDB AECFBJ ACEFIH EAFIHC"),
  )

  expect drawn(open_restored(show, number)) == answer
}

test "an address that names no real tape resumes the last one" {
  tab = open_tab("/?show=drivetime&tape=42")
  fill_in(tab, "A")
  tab.visit(each("/", "/?show=drivetime&tape=1000", "/?show=teatime"))
  expect tab.is_visible("Drivetime show, tape 42. Every word is true.")
}

test "it's the latest of several shows that's resumed" {
  tab = open_tab("/?show=midnight&tape=3")
  fill_in(tab, "A")
  tab.click(css("#drivetime"))
  fill_in(tab, "B")
  expect open_tab("/").is_visible("Drivetime show, tape 1. Every word is true.")
}

test "two tabs share a chart, and neither undoes the other's work" {
  (one, other) = (open_tab("/"), open_tab("/"))
  fill_in(one, "A...")
  fill_in(other, ".B..")
  wait(1s)
  expect drawn(one).starts_with("AB..") and one.is_disabled("Undo")
  other.click("Next tape")
  fill_in(other, "C...")
  wait(1s)
  expect drawn(one).starts_with("AB..")
}

test "starting over can still be undone after a move on another tape in another tab" {
  (one, other) = (open_tab("/?show=breakfast"), open_tab("/?show=drivetime"))
  fill_in(one, "AB..")
  one.click("Start over")
  one.click("Clear the chart")
  wait(1s)
  fill_in(other, "C")
  wait(1s)
  expect one.is_enabled("Undo")
  one.click("Undo")
  expect drawn(one).starts_with("AB..")
}

test "a restored tape is counted once, and can be played again" {
  tab = open_tab("/")
  fill_in(tab, first_answer)
  tab.click("Undo")
  tab.click("Redo")
  expect tab.texts(css(".dial small")) == ["easy · 1 done", "medium", "hard"]
  tab.reload()
  expect drawn(tab) == first_answer
  tab.click("Start over")
  tab.click("Clear the chart")
  tab.reload()
  expect tab.count(css(".placed")) == 0 and tab.is_visible("easy · 1 done")
}

test "a damaged save gives an empty chart that can be played" {
  tab = open_tab("/")
  tab.store(
    :local,
    "shelf",
    `{"drafts":[{"tape":{"show":"breakfast","number":1},"board":{"records":[{"cell":{"week":9,"position":1},"song":0}]}}]}`,
  )
  tab.reload()
  fill_in(tab, ".B..")
  expect drawn(tab) == ".B.. .... .... .... .... ...."
}

// Opens Breakfast tape 1 from a save that has these marks, and a record on tape 2 as well.
fn open_saved(records: List<Mark>, notes: List<Mark>) -> BrowserTab {
  text = `{"recent":[],"drafts":[{"tape":{"show":"breakfast","number":1},`
    + `"board":{"records":RECORDS,"notes":NOTES,"rulings":[]}},`
    + `{"tape":{"show":"breakfast","number":2},`
    + `"board":{"records":[{"cell":{"week":0,"position":1},"song":2}],"notes":[],"rulings":[]}}],`
    + `"restored":[]}`
  tab = open_tab("/")
  tab.store(
    :local,
    "shelf",
    text.replace("RECORDS", json.encode(records)).replace("NOTES", json.encode(notes)),
  )
  tab.reload()
  tab
}

test "a saved mark that's outside its show is dropped, and the rest of the save is kept" {
  stray = each(mark(g, 1, 1), mark(9, 1, 1), mark(a, 1, 5), mark(a, 1, 6))
  tab = open_saved([mark(d, 0, 1), stray], [mark(b, 0, 2), stray])
  expect drawn(tab) == "D... .... .... .... .... ...." and tab.texts(css(".note")) == ["B"]
  expect tab.count(css(".broken, .lines path")) == 0
  tab.click("Hint")
  expect tab.is_visible("Reveal it")
  tab.click("Next tape")
  expect drawn(tab).starts_with("C...")
}

test "a record that can't be read costs no other tape its work" {
  tab = open_tab("/")
  tab.store(
    :local,
    "shelf",
    `{"restored":[{"show":"breakfast","number":5}],"drafts":[`
      + `{"tape":{"show":"breakfast","number":1},"board":{"records":[{"cell":{"week":0,"position":1},"song":3}]}},`
      + `{"tape":{"show":"breakfast","number":2},"board":{"records":[{"cell":{"week":9,"position":1},"song":0}]}}]}`,
  )
  tab.reload()
  expect drawn(tab).starts_with("D...") and tab.is_visible("easy · 1 done")
}

test "of two saved records that clash, the first that's within its show is kept" {
  tab = open_saved(
    each(
      [mark(d, 0, 1), mark(a, 0, 1)],
      [mark(d, 0, 1), mark(d, 0, 2)],
      [mark(g, 0, 1), mark(d, 0, 1)],
      [mark(d, 0, 6), mark(d, 0, 1)],
    ),
    [mark(b, 0, 2), mark(b, 0, 2)],
  )

  expect drawn(tab) == "D... .... .... .... .... ...." and tab.texts(css(".note")) == ["B"]
  tab.click("Next tape")
  expect drawn(tab).starts_with("C...")
}

test "a mark that's saved twice counts once" {
  tab = open_saved([mark(d, 0, 1), mark(d, 0, 1)], [mark(c, 0, 2), mark(c, 0, 2)])
  expect drawn(tab).starts_with("D...") and tab.texts(css(".note")) == ["C"]
  fill_in(tab, "D...")
  expect tab.count(css(".placed")) == 0
}

test "a tape that's saved twice as restored counts once" {
  tab = open_tab("/")
  tab.store(
    :local,
    "shelf",
    `{"restored":[{"show":"breakfast","number":2},{"show":"breakfast","number":2}]}`,
  )
  expect tab.texts(css(".dial small")) == ["easy · 1 done", "medium", "hard"]
}

test "the game goes on when storage is full" {
  tab = open_tab("/")
  tab.set_storage_full(true)
  fill_in(tab, "AB..")
  expect drawn(tab).starts_with("AB..") and tab.is_enabled("Undo")
}

test "the tape before the first is the last" {
  tab = open_tab("/")
  tab.click("Previous tape")
  expect tab.texts(css(".counter b")) == ["999"]
}

test "agreeing to start over doesn't clear a tape that Back has gone to meanwhile" {
  tab = open_tab("/")
  fill_in(tab, "A...")
  tab.click("Next tape")
  fill_in(tab, "B...")
  tab.click("Start over")
  tab.back()
  if tab.is_visible("Clear the chart") { tab.click("Clear the chart") }
  expect drawn(tab).starts_with("A...")
}

test "a draft whose number can't be read is dropped, and doesn't take the place of tape 1's" {
  tab = open_tab("/?show=midnight&tape=12")
  fill_in(tab, ". . . .A")
  tab.visit("/?show=midnight&tape=1")
  fill_in(tab, "IA")
  save = tab.stored(:local, "shelf") else panic("the moves were saved")
  tab.store(:local, "shelf", save.replace(`"number":12`, `"numbet":12`))
  tab.reload()
  expect drawn(tab) == "IA.... ...... ...... ...... ...... ......"
  fill_in(tab, ". B")
  tab.reload()
  expect drawn(tab) == "IA.... B..... ...... ...... ...... ......"
  tab.visit("/?show=midnight&tape=12")
  expect tab.count(css(".placed")) == 0
}

test "a restored tape whose show or number can't be read gives away no tape's answer" {
  tab = open_tab("/")
  tab.store(
    :local,
    "shelf",
    `{"restored":[{"show":"midnight","numbet":12},{"shov":"midnight","number":12},`
      + `{"show":"drivetime","number":4}]}`,
  )

  for (show, number) in [("midnight", 1), ("midnight", 12), ("breakfast", 1), ("breakfast", 12)] {
    tab.visit("/?show={show}&tape={number}")
    expect tab.count(css(".placed")) == 0
  }

  tab.visit("/?show=drivetime&tape=4")
  expect coach(tab) == "The chart is restored!"
}
