import test_tabs { css, open_tab }

with test_tabs

test "the transcript has each remark under its week" {
  tab = open_tab("/")
  expect tab.texts(css(".stamp, .remark")) == [
    "Week 1",
    "One place behind Deckchair Days, and breathing down its neck, is Barefoot Radar.",
    "Week 2",
    "Hold on to your hats for Echo Motel, the week's biggest climber.",
    "That was Foam Party Blues, this week's number four.",
    "Week 3",
    "A second straight week at number one for Barefoot Radar.",
    "At number three, turn it up for Deckchair Days.",
    "Hankies out. Foam Party Blues has just dropped off the chart.",
    "Week 4",
    "Deckchair Days and Echo Motel have swapped places.",
    "Hankies out. Arcade Angel has just dropped off the chart.",
    "Week 5",
    "That was Chlorine Kiss, this week's number four.",
    "Week 6",
    "Deckchair Days climbs one place this week.",
    "Barefoot Radar is right where we left it last week.",
    "All summer",
    "In all, Deckchair Days had one week at number one.",
    "Chlorine Kiss was never above its great rival, Echo Motel.",
    "Chlorine Kiss got to number four, and no higher.",
  ]
}
