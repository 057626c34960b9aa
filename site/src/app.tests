import test_tabs { css, open_tab }

with test_tabs

test "the transcript has each remark under its week" {
  tab = open_tab("/")
  lines = tab.texts(css(".stamp, .remark"))
  expect lines[lines.size - 5..] == [
    "Week 6",
    "Deckchair Days and Echo Motel have swapped places.",
    "All summer",
    "Barefoot Radar had its turn at the very top.",
    "Chlorine Kiss was never above its great rival, Echo Motel.",
  ]
}
