// Reading a save, whether it's whole, old or damaged.
import test_tabs { BrowserTab, css, open_tab }
import ./player { coach, drawn, fill_in }
import ./samples { a, b, c, d, g, board_from, mark, ruled_in, ruled_out, small_chart, struck }
import ./saves { draft_for, open_with, save_of, store_save, tape_name }

with test_tabs

fn breakfast_draft(number: Int, board: Str) -> Text {
  draft_for(tape_name("breakfast", number), board)
}

// The parts of a save that a player could lose. Each has a 1 in it, for a Damage to spoil.
table Entry     | saved_as: Str {
  recent_tape   | `{"show":"drivetime","number":17}`
  other_draft   | `{"tape":{"show":"breakfast","number":1},"board":{"notes":[{"cell":{"week":0,"position":2},"song":0}]}}`
  first_record  | `{"cell":{"week":0,"position":1},"song":3}`
  second_record | `{"cell":{"week":0,"position":2},"song":1}`
  pencil_note   | `{"cell":{"week":1,"position":3},"song":2}`
  restored_tape | `{"show":"midnight","number":1}`
}

const whole_save = save_of(
  recent: ["recent_tape"],
  drafts: [
    "other_draft",
    breakfast_draft(2, `{"records":[first_record,second_record],"notes":[pencil_note]}`),
  ],
  restored: ["restored_tape"],
)

type Damage = too_large | negative | fraction | null | quoted | nested

fn damaged(text: Str, damage: Damage?) -> Text {
  match damage else return text {
    :too_large => text.replace("1", "1000")
    :negative => text.replace("1", "-1")
    :fraction => text.replace("1", "1.5")
    :null => "null"
    :quoted => json.quote(text)
    :nested => "[{text}]"
  }
}

// Looks for an entry, in a tab that's on Breakfast tape 2.
fn is_shown(tab: BrowserTab, entry: Entry) -> Bool {
  match entry {
    :recent_tape => tab.attribute(css("#drivetime"), "href") == "?show=drivetime&tape=17"
    :first_record => tab.texts(css("#cell-1-1 .record text")) == ["D"]
    :second_record => tab.texts(css("#cell-1-2 .record text")) == ["B"]
    :pencil_note => tab.texts(css("#cell-2-3 .note")) == ["C"]
    :restored_tape => tab.texts(css("#midnight small")) == ["hard · 1 done"]
    :other_draft => {
      tab.click("Previous tape")
      notes = tab.texts(css("#cell-1-2 .note"))
      tab.back()
      notes == ["A"]
    }
  }
}

test "a save loses just the entries that are damaged" (damages: [Damage?; 6]) {
  set_time_limit(120s)
  var save = copy whole_save
  for entry in Entry.all {
    save = save.replace(entry.name, damaged(entry.saved_as, damages[Int(entry)]))
  }

  tab = open_with(save, "/?show=breakfast&tape=3")
  fill_in(tab, "A...")
  tab.click("Previous tape")
  for entry in Entry.all { expect is_shown(tab, entry) == (damages[Int(entry)] is none) }
}

// A save that has `name` before an intact tape, in each of the three places where tapes are named.
fn save_naming(name: Str, other: Tape) -> Text {
  intact = json.encode(other)
  save_of(
    recent: [name, intact],
    drafts: [draft_for(name, `{}`), draft_for(intact, json.encode(board_from("AB")))],
    restored: [name, intact],
  )
}

test "a saved tape with any letter of its name spoiled or missing is dropped, and no other changes" (
  tape: Tape,
  other: Tape,
) {
  rest = Progress {
    recent: [other],
    drafts: [Draft { tape: other, board: board_from("AB") }],
    restored: [other],
  }

  name = json.encode(tape)
  expect Progress.read(save_naming(name, other))?.restored == [tape, other]

  var spoiled: List<Text> = [
    `{}`,
    json.fill(`{"show":?}`, tape.show),
    json.fill(`{"number":?}`, tape.number),
    json.fill(`{"show":?,"number":null}`, tape.show),
    json.fill(`{"show":null,"number":?}`, tape.number),
  ]

  for at, letter in name.bytes {
    if letter is not 'a'..='z' { continue }
    for slip in ["", "x", "{Char(letter)}".upper_ascii()] {
      spoiled.push(name[..at] + slip + name[at + 1..])
    }
  }

  for damaged_name in spoiled {
    expect Progress.read(save_naming(damaged_name, other)) == rest
  }
}

test "a list or a draft of the wrong shape loses nothing else" {
  spoiled = each(
    `"recent":7`,
    `"drafts":{}`,
    `"drafts":[{"board":{}}]`,
    `"drafts":[{"tape":{"show":"breakfast","number":1},"board":7}]`,
    `"drafts":[{"tape":{"show":"teatime","number":1},"board":{}}]`,
  )

  expect Progress.read(`{"restored":[{"show":"breakfast","number":5}],` + spoiled + `}`)
      ?.restored_in(:breakfast)
    == 1
}

test "a copy of a damaged save is kept when the next move replaces it" {
  (save, copy_key) = each(
    (
      `{"restored":[{"show":"breakfast","number":5},{"show":"teatime","number":1}]}`,
      "shelf.replaced",
    ),
    (`{"restored":[{"numb`, "shelf.unread"),
  )

  tab = open_with(save)
  fill_in(tab, "AB..")
  expect drawn(tab).starts_with("AB..") and tab.stored(:local, copy_key) == save
}

// The board that's loaded for the small chart, from a save that has this draft.
fn loaded(board: Str) -> Board? {
  Progress.read(save_of(drafts: [breakfast_draft(1, board)]))?.board_for(Tape {}, small_chart())
}

test "an undamaged save is read the same, whether whole or an entry at a time" (tapes: List<Tape>) {
  var progress = Progress()
  for index, tape in tapes {
    weeks = if index % 2 == 0 { "A. .B" } else { "AB AB AB BC CB CD" }
    var board = board_from(weeks, [ruled_in(b, 0), struck(a, 1, 1)])
    board.toggle_note(mark(a, 2, 1))
    progress.keep(tape, board, small_chart())
  }

  expect Progress.read(json.encode(progress)) == progress
    and Progress.read(json.encode(progress) + " ") == progress
}

test "a save from before there were rulings still opens" {
  expect loaded(`{"records":[{"cell":{"week":0,"position":1},"song":0}],"notes":[]}`)
    == board_from("A.")
}

test "a saved ruling that's damaged, replaced or outside its show is lost, and no other" {
  lost = each(
    `{"song":0,"week":9,"kind":"ruled_in"}`,
    `{"song":0,"week":0,"kind":"maybe"}`,
    `{"song":0,"week":1,"kind":"ruled_out"}`,
    `{"song":4,"week":0,"kind":"ruled_in"}`,
    `{"song":0,"week":0,"kind":{"struck":3}}`,
  )

  kept = `{"song":0,"week":1,"kind":"ruled_in"},{"song":1,"week":2,"kind":"ruled_out"},`
    + `{"song":1,"week":0,"kind":{"struck":2}}`
  expect loaded(`{"rulings":[` + lost + "," + kept + `]}`)
    == board_from("", [ruled_in(a, 1), ruled_out(b, 2), struck(b, 0, 2)])
}

test "a finished chart has no rulings, even if it was saved with some" {
  answer = "AB AB AB BC CB CD"
  expect loaded(json.encode(board_from(answer, [ruled_out(a, 0)]))) == board_from(answer)
}

const unreadable_board = `{"records":[{"cell":{"week":9,"position":1},"song":0}]}`

test "a damaged save gives an empty chart that can be played" {
  tab = open_with(save_of(drafts: [breakfast_draft(1, unreadable_board)]))
  tab.reload()
  fill_in(tab, ".B..")
  expect drawn(tab) == ".B.. .... .... .... .... ...."
}

// Opens Breakfast tape 1 from a save that has these marks, and a record on tape 2 as well.
fn open_saved(records: List<Mark>, notes: List<Mark>) -> BrowserTab {
  drafts: List<Text> = [
    breakfast_draft(1, json.fill(`{"records":?,"notes":?,"rulings":[]}`, records, notes)),
    breakfast_draft(2, json.encode(board_from("C"))),
  ]

  tab = open_with(save_of(recent: [], drafts: drafts, restored: []))
  tab.reload()
  tab
}

test "a saved mark that's outside its show is dropped, and the rest of the save is kept" {
  stray = each(mark(g, 1, 1), mark(9, 1, 1), mark(a, 1, 5), mark(a, 1, 6))
  tab = open_saved([mark(d, 0, 1), stray], [mark(b, 0, 2), stray])
  expect drawn(tab) == "D... .... .... .... .... ...." and tab.texts(css(".note")) == ["B"]
  expect tab.count(css(".broken, .lines path")) == 0
  tab.click("Hint")
  expect tab.is_visible("Reveal it")
  tab.click("Next tape")
  expect drawn(tab).starts_with("C...")
}

test "a record that can't be read costs no other tape its work" {
  drafts: List<Text> = [
    breakfast_draft(1, `{"records":[{"cell":{"week":0,"position":1},"song":3}]}`),
    breakfast_draft(2, unreadable_board),
  ]

  tab = open_with(save_of(drafts: drafts, restored: [tape_name("breakfast", 5)]))
  tab.reload()
  expect drawn(tab).starts_with("D...") and tab.is_visible("easy · 1 done")
}

test "of two saved records that clash, the first that's within its show is kept" {
  tab = open_saved(
    each(
      [mark(d, 0, 1), mark(a, 0, 1)],
      [mark(d, 0, 1), mark(d, 0, 2)],
      [mark(g, 0, 1), mark(d, 0, 1)],
      [mark(d, 0, 6), mark(d, 0, 1)],
    ),
    [mark(b, 0, 2), mark(b, 0, 2)],
  )

  expect drawn(tab) == "D... .... .... .... .... ...." and tab.texts(css(".note")) == ["B"]
  tab.click("Next tape")
  expect drawn(tab).starts_with("C...")
}

test "a mark that's saved twice counts once" {
  tab = open_saved([mark(d, 0, 1), mark(d, 0, 1)], [mark(c, 0, 2), mark(c, 0, 2)])
  expect drawn(tab).starts_with("D...") and tab.texts(css(".note")) == ["C"]
  fill_in(tab, "D...")
  expect tab.count(css(".placed")) == 0
}

test "a tape that's saved twice as restored counts once" {
  tab = open_with(save_of(restored: [tape_name("breakfast", 2), tape_name("breakfast", 2)]))
  expect tab.texts(css(".dial small")) == ["easy · 1 done", "medium", "hard"]
}

test "a draft whose number can't be read is dropped, and doesn't take the place of tape 1's" {
  tab = open_tab("/?show=midnight&tape=12")
  fill_in(tab, ". . . .A")
  tab.visit("/?show=midnight&tape=1")
  fill_in(tab, "IA")
  save = tab.stored(:local, "shelf") else panic("the moves were saved")
  store_save(tab, save.replace(`"number":12`, `"numbet":12`))
  tab.reload()
  expect drawn(tab) == "IA.... ...... ...... ...... ...... ......"
  fill_in(tab, ". B")
  tab.reload()
  expect drawn(tab) == "IA.... B..... ...... ...... ...... ......"
  tab.visit("/?show=midnight&tape=12")
  expect tab.count(css(".placed")) == 0
}

test "a restored tape whose show or number can't be read gives away no tape's answer" {
  unreadable: List<Text> = [`{"show":"midnight","numbet":12}`, `{"shov":"midnight","number":12}`]
  tab = open_with(save_of(restored: unreadable + [tape_name("drivetime", 4)]))
  for (show, number) in [("midnight", 1), ("midnight", 12), ("breakfast", 1), ("breakfast", 12)] {
    tab.visit("/?show={show}&tape={number}")
    expect tab.count(css(".placed")) == 0
  }

  tab.visit("/?show=drivetime&tape=4")
  expect coach(tab) == "The chart is restored!"
}
