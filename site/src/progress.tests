import test_tabs { BrowserTab, css, open_tab }
import ./player { drawn, fill_in }

with test_tabs

// The parts of a save that a player could lose. Each has a 1 in it, for a Damage to spoil.
table Entry     | saved_as: Str {
  recent_tape   | `{"show":"drivetime","number":17}`
  other_draft   | `{"tape":{"number":12},"board":{"notes":[{"cell":{"week":0,"position":2},"song":0}]}}`
  first_record  | `{"cell":{"week":0,"position":1},"song":3}`
  second_record | `{"cell":{"week":0,"position":2},"song":1}`
  pencil_note   | `{"cell":{"week":1,"position":3},"song":2}`
  restored_tape | `{"show":"midnight","number":1}`
}

const whole_save: Text = `{"recent":[recent_tape],"restored":[restored_tape],"drafts":[other_draft,`
  + `{"tape":{},"board":{"records":[first_record,second_record],"notes":[pencil_note]}}]}`

type Damage = too_large | negative | fraction | null | quoted | nested

fn damaged(text: Str, damage: Damage?) -> Text {
  match damage else return text {
    :too_large => text.replace("1", "1000")
    :negative => text.replace("1", "-1")
    :fraction => text.replace("1", "1.5")
    :null => "null"
    :quoted => json.quote(text)
    :nested => "[{text}]"
  }
}

fn is_shown(tab: BrowserTab, entry: Entry) -> Bool {
  tab.visit("/?show=breakfast&tape={if entry == :other_draft { 12 } else { 1 }}")
  match entry {
    :recent_tape => tab.attribute(css("#drivetime"), "href") == "?show=drivetime&tape=17"
    :other_draft => tab.texts(css("#cell-1-2 .note")) == ["A"]
    :first_record => drawn(tab)[0] == 'D'
    :second_record => drawn(tab)[1] == 'B'
    :pencil_note => tab.texts(css("#cell-2-3 .note")) == ["C"]
    :restored_tape => tab.texts(css("#midnight small")) == ["hard · 1 done"]
  }
}

test "a save loses just the entries that are damaged" (damages: [Damage?; 6]) {
  set_time_limit(120s)
  var save = copy whole_save
  for entry in Entry.all {
    save = save.replace(entry.name, damaged(entry.saved_as, damages[Int(entry)]))
  }

  tab = open_tab("/?show=breakfast&tape=2")
  tab.store(:local, "shelf", save)
  fill_in(tab, "A...")
  for entry in Entry.all { expect is_shown(tab, entry) == (damages[Int(entry)] is none) }
}
