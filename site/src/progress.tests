import test_tabs { BrowserTab, css, open_tab }
import ./player { drawn, fill_in }
import ./samples { a, b, board_from, mark, ruled_in, ruled_out, small_chart, strike }

with test_tabs

// The parts of a save that a player could lose. Each has a 1 in it, for a Damage to spoil.
table Entry     | saved_as: Str {
  recent_tape   | `{"show":"drivetime","number":17}`
  other_draft   | `{"tape":{"show":"breakfast","number":1},"board":{"notes":[{"cell":{"week":0,"position":2},"song":0}]}}`
  first_record  | `{"cell":{"week":0,"position":1},"song":3}`
  second_record | `{"cell":{"week":0,"position":2},"song":1}`
  pencil_note   | `{"cell":{"week":1,"position":3},"song":2}`
  restored_tape | `{"show":"midnight","number":1}`
}

const whole_save: Text = `{"recent":[recent_tape],"restored":[restored_tape],"drafts":[other_draft,`
  + `{"tape":{"show":"breakfast","number":2},"board":{"records":[first_record,second_record],"notes":[pencil_note]}}]}`

type Damage = too_large | negative | fraction | null | quoted | nested

fn damaged(text: Str, damage: Damage?) -> Text {
  match damage else return text {
    :too_large => text.replace("1", "1000")
    :negative => text.replace("1", "-1")
    :fraction => text.replace("1", "1.5")
    :null => "null"
    :quoted => json.quote(text)
    :nested => "[{text}]"
  }
}

// Looks for an entry, in a tab that's on Breakfast tape 2.
fn is_shown(tab: BrowserTab, entry: Entry) -> Bool {
  match entry {
    :recent_tape => tab.attribute(css("#drivetime"), "href") == "?show=drivetime&tape=17"
    :first_record => tab.texts(css("#cell-1-1 .record text")) == ["D"]
    :second_record => tab.texts(css("#cell-1-2 .record text")) == ["B"]
    :pencil_note => tab.texts(css("#cell-2-3 .note")) == ["C"]
    :restored_tape => tab.texts(css("#midnight small")) == ["hard · 1 done"]
    :other_draft => {
      tab.click("Previous tape")
      notes = tab.texts(css("#cell-1-2 .note"))
      tab.back()
      notes == ["A"]
    }
  }
}

test "a save loses just the entries that are damaged" (damages: [Damage?; 6]) {
  set_time_limit(120s)
  var save = copy whole_save
  for entry in Entry.all {
    save = save.replace(entry.name, damaged(entry.saved_as, damages[Int(entry)]))
  }

  tab = open_tab("/?show=breakfast&tape=3")
  tab.store(:local, "shelf", save)
  fill_in(tab, "A...")
  tab.click("Previous tape")
  for entry in Entry.all { expect is_shown(tab, entry) == (damages[Int(entry)] is none) }
}

// A save that has `name` before an intact tape, in each of the three places where tapes are named.
fn save_naming(name: Str, other: Tape) -> Text {
  drafts = json.fill(`[{"tape":"NAME","board":{}},{"tape":?,"board":?}]`, other, board_from("AB"))
  tapes = `"NAME",` + json.encode(other)
  (`{"recent":[` + tapes + `],"drafts":` + drafts + `,"restored":[` + tapes + `]}`).replace(
    `"NAME"`,
    name,
  )
}

test "a saved tape with any letter of its name spoiled or missing is dropped, and no other changes" (
  tape: Tape,
  other: Tape,
) {
  rest = Shelf {
    recent: [other],
    drafts: [Draft { tape: other, board: board_from("AB") }],
    restored: [other],
  }

  name = json.encode(tape)
  expect Shelf.read(save_naming(name, other))?.restored == [tape, other]

  var spoiled: List<Text> = [
    `{}`,
    json.fill(`{"show":?}`, tape.show),
    json.fill(`{"number":?}`, tape.number),
    json.fill(`{"show":?,"number":null}`, tape.show),
    json.fill(`{"show":null,"number":?}`, tape.number),
  ]

  for at, letter in name.bytes {
    if letter is not 'a'..='z' { continue }
    for slip in ["", "x", "{Char(letter)}".upper_ascii()] {
      spoiled.push(name[..at] + slip + name[at + 1..])
    }
  }

  for damaged_name in spoiled { expect Shelf.read(save_naming(damaged_name, other)) == rest }
}

test "a list or a draft of the wrong shape loses nothing else" {
  spoiled = each(
    `"recent":7`,
    `"drafts":{}`,
    `"drafts":[{"board":{}}]`,
    `"drafts":[{"tape":{"show":"breakfast","number":1},"board":7}]`,
    `"drafts":[{"tape":{"show":"teatime","number":1},"board":{}}]`,
  )

  expect Shelf.read(`{"restored":[{"show":"breakfast","number":5}],` + spoiled + `}`)
      ?.restored_in(:breakfast)
    == 1
}

test "a copy of a damaged save is kept when the next move replaces it" {
  (save, copy_key) = each(
    (
      `{"restored":[{"show":"breakfast","number":5},{"show":"teatime","number":1}]}`,
      "shelf.replaced",
    ),
    (`{"restored":[{"numb`, "shelf.unread"),
  )

  tab = open_tab("/")
  tab.store(:local, "shelf", save)
  fill_in(tab, "AB..")
  expect drawn(tab).starts_with("AB..") and tab.stored(:local, copy_key) == save
}

// The board that's loaded for the small chart, from a save that has this draft.
fn loaded(board: Str) -> Board? {
  (try Shelf.read(
    `{"drafts":[{"tape":{"show":"breakfast","number":1},"board":` + board + `}]}`
  )).board_for(Tape {}, small_chart())
}

test "an undamaged save is read the same, whether whole or an entry at a time" (tapes: List<Tape>) {
  var shelf = Shelf()
  for index, tape in tapes {
    weeks = if index % 2 == 0 { "A. .B" } else { "AB AB AB BC CB CD" }
    var board = board_from(weeks, [ruled_in(b, 0), strike(a, 1, 1)])
    board.toggle_note(mark(a, 2, 1))
    shelf.keep(tape, board, small_chart())
  }

  expect Shelf.read(json.encode(shelf)) == shelf and Shelf.read(json.encode(shelf) + " ") == shelf
}

test "a save from before there were rulings still opens" {
  expect loaded(`{"records":[{"cell":{"week":0,"position":1},"song":0}],"notes":[]}`)
    == board_from("A.")
}

test "a saved ruling that's damaged, replaced or outside its show is lost, and no other" {
  lost = each(
    `{"song":0,"week":9,"kind":"ruled_in"}`,
    `{"song":0,"week":0,"kind":"maybe"}`,
    `{"song":0,"week":1,"kind":"ruled_out"}`,
    `{"song":4,"week":0,"kind":"ruled_in"}`,
    `{"song":0,"week":0,"kind":{"struck":3}}`,
  )

  kept = `{"song":0,"week":1,"kind":"ruled_in"},{"song":1,"week":2,"kind":"ruled_out"},`
    + `{"song":1,"week":0,"kind":{"struck":2}}`
  expect loaded(`{"rulings":[` + lost + "," + kept + `]}`)
    == board_from("", [ruled_in(a, 1), ruled_out(b, 2), strike(b, 0, 2)])
}

test "a finished chart has no rulings, even if it was saved with some" {
  answer = "AB AB AB BC CB CD"
  expect loaded(json.encode(board_from(answer, [ruled_out(a, 0)]))) == board_from(answer)
}
