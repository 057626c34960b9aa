import json
import test_tabs { css, open_tab }
import ./board { Board }
import ./player { coach, drawn, fill_in, square }
import ./samples { a, board_from, mark, ruled_in, ruled_out }
import ./saves { draft_for, open_restored, open_with, save_of, tape_name }
import ./sight { is_in_view }

with test_tabs

test "the headings name the weeks, the positions and the show" {
  tab = open_tab("/?show=drivetime")
  expect tab.texts(css("[role=columnheader]"))[1..].join(", ")
    == "Week 1, Week 2, Week 3, Week 4, Week 5, Week 6"
  expect tab.texts(css("[role=rowheader]")) == ["1", "2", "3", "4", "5"]
  expect tab.is_visible("Rex Halloway's Top 5")
}

test "a record is placed, moved, replaced and lifted" {
  tab = open_tab("/")
  fill_in(tab, "AB.. .A..")
  expect drawn(tab) == "AB.. .A.. .... .... .... ...."
  tab.click(square(1, 2))
  expect drawn(tab) == ".A.. .A.. .... .... .... ...."
  expect tab.attribute(square(1, 2), "aria-label") == "Week 1, number 2: Arcade Angel"
  tab.click(square(1, 2))
  expect drawn(tab) == ".... .A.. .... .... .... ...."
}

test "an empty hand picks a record up from the chart" {
  tab = open_tab("/")
  fill_in(tab, "D...")
  tab.click("Pick up Deckchair Days")
  tab.click(square(1, 1))
  tab.click(square(2, 3))
  expect drawn(tab).starts_with("D... ..D.")
}

test "a line joins a song's records only in neighboring weeks" {
  tab = open_tab("/")
  fill_in(tab, "..B. B... .... .B..")
  expect tab.count(css(".lines path")) == 1
  expect tab.attribute(css(".lines .song-1"), "d") == "M50 250C100 250 100 50 150 50"
}

test "a song has a tail where a full week shows that it entered or dropped out" {
  tab = open_tab("/")
  fill_in(tab, "E... ABC. .F..")
  expect tab.count(css(".lines path")) == 0
  fill_in(tab, ".... ...D")
  expect tab.attribute(css(".lines .tail.song-4"), "d") == "M50 50C100 50 92 50 92 400"
  expect tab.attribute(css(".lines .tail.song-5"), "d") == "M208 400C208 150 200 150 250 150"
}

test "a song that comes back is pointed out" {
  tab = open_tab("/")
  fill_in(tab, "DBAE BEDF ...A")
  expect tab.texts(css(".wrong .caption")) == ["Arcade Angel"]
  expect coach(tab) == "Arcade Angel is back in week 3, but a song that drops out never returns."
}

test "a line is centered between its two squares" {
  tab = open_tab("/")
  (width, height) = each((1366, 768), (390, 800))
  tab.resize(width, height)
  fill_in(tab, ".... A... ..A.")
  line = tab.bounding_box(css(".lines path"))
  (first, last) = (tab.bounding_box(square(2, 1)), tab.bounding_box(square(3, 3)))
  expect (line.x + line.width / 2.0 - last.x).abs() < 1.0
  expect (2.0 * line.y + line.height - first.y - last.y - last.height).abs() < 2.0
}

test "a restored chart's lines still meet their squares, with the trays gone" {
  tab = open_restored("breakfast", 1)
  (width, height) = each((1366, 768), (390, 800))
  tab.resize(width, height)
  line = tab.bounding_box(css(".saluted .outline"))
  (top, bottom) = (tab.bounding_box(square(2, 2)), tab.bounding_box(square(1, 4)))
  expect (line.x + line.width / 2.0 - top.x).abs() < 1.0
  expect (2.0 * line.y + line.height - top.y - bottom.y - bottom.height).abs() < 2.0
}

// A Midnight board with so many songs In each week and the rest Out, and a full first square.
fn crowded_board(ins: [Int]) -> Board {
  var board = board_from("")
  board.toggle_note(mark(a, 0, 1))
  for song in 0..10 {
    if song != a { board.make(mark(song, 0, 1).strike()) }
    for week, count in ins {
      board.make(if song < count { ruled_in(song, week) } else { ruled_out(song, week) })
    }
  }

  board
}

test "a crowded chart has room for every letter, and the whole desk is in view" {
  set_time_limit(120s)
  board = crowded_board(each([6, 6, 6, 6, 6, 6], [10, 9, 8, 7, 5, 0]))
  save = save_of(drafts: [draft_for(tape_name("midnight", 1), json.encode(board))])
  tab = open_with(save, "/?show=midnight&tape=1")
  (width, height) = each((1366, 768), (1280, 585), (390, 800))
  tab.resize(width, height)
  expect tab.count(css(".ruling")) == 69 and tab.texts(css(".note")) == ["A"]
  expect not tab.overflows_horizontally(css("html"))
  for part in [".crate", ".chart", ".toolbar", ".coach"] {
    expect is_in_view(tab.bounding_box(css(part)), height)
  }

  var ids: List<Text> = ["cell-1-1"]
  for week in 1..=6 { ids += ["in-{week}", "out-{week}"] }
  for id in ids {
    around = tab.bounding_box(css("#{id}"))
    letters = tab.texts(css("#{id} :is(.ruling, .note)"))
      .map(letter => tab.bounding_box(css("#{id} :is(.ruling, .note)", text: letter)))
    for index, box in letters {
      expect box.width >= 8.5 and box.height >= 12.0
      expect around.x <= box.x and box.x + box.width <= around.x + around.width
      expect around.y <= box.y and box.y + box.height <= around.y + around.height
      for earlier in letters[..index] {
        expect earlier.x + earlier.width <= box.x or earlier.y + earlier.height <= box.y
      }
    }
  }
}
