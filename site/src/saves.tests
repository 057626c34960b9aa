// Saves that are written by hand, for other tests to share. Their parts are JSON text, and not the
// program's types, so that a test can damage any of them.
import json
import test_tabs { BrowserTab, open_tab }

// How a save names a tape.
pub fn tape_name(show: Str, number: Int) -> Text {
  json.fill(`{"show":?,"number":?}`, Text(show), number)
}

pub fn draft_for(name: Str, board: Str) -> Text { `{"tape":` + name + `,"board":` + board + `}` }

// A list that isn't given is left out. The save is then read an entry at a time, since only one
// that's just as the page would write it is read whole.
pub fn save_of(
  recent: List<Text>? = none,
  drafts: List<Text>? = none,
  restored: List<Text>? = none,
) -> Text {
  var fields = List<Text>()
  for (name, list) in [("recent", recent), ("drafts", drafts), ("restored", restored)] {
    if list is some(entries) { fields.push("\"{name}\":[{entries.join(",")}]") }
  }

  `{` + fields.join(",") + `}`
}

// The page hears of the save as it would of another tab's.
pub fn store_save(tab: BrowserTab, save: Str) { tab.store(:local, "shelf", save) }

pub fn open_with(save: Str, address: Str = "/") -> BrowserTab {
  tab = open_tab(address)
  store_save(tab, save)
  tab
}

// Follows a link to a tape that has been restored already, so that its answer is drawn.
pub fn open_restored(show: Str, number: Int) -> BrowserTab {
  open_with(save_of(restored: [tape_name(show, number)]), "/?show={show}&tape={number}")
}
