# The Missing Music Charts

A logic puzzle. Six weeks of a record chart are lost, and only the radio host's chatter survives. Put each song back where it was, and the positions join into a chart of rises and falls.

Pick up a record by its sleeve, or by its title in the transcript, and choose a square. You can also drag it, or type its letter. The pencil notes a song's possible places. A remark is ticked when your chart makes it true, and crossed when your chart goes against it. A hint points to a square and the remarks that settle it, and reveals the song only if you ask.

There are three shows, from a Top 4 with six songs to a Top 6 with ten, and each has 999 tapes. A link such as `?show=midnight&tape=12` always gives the same puzzle. Your work is saved in the browser.

The page is written in Stet, whose pages are experimental. It has only been tried in Chromium. These commands need Node 22.15 or later.

    stet run --watch                 # serves it at http://127.0.0.1:8080
    stet test                        # some of the page tests need Chromium
    stet test --scripts              # also makes and plays every tape
    stet prove
    stet release                     # writes the site to site/dist

## The rules

- Each week has exactly one song per position, and a song that drops out never returns.
- The host says "biggest" or "highest" only when there's no tie, and a new entry is never a climber.

Where SPEC.md is silent, the page decides:

- Dropping out isn't falling. Nothing comes before week 1, so that week has no new entries or moves.
- "A third straight week" means exactly three in a row.
- "Never above" compares two songs in the weeks when both are on the chart.
- The host avoids remarks that are true but could mislead. A biggest climber always has a runner-up, a streak is the song's first spell at that position, and a song that's "never above" its rival never charted without it.
- The player's own chart may bring a song back, since that's a mistake to learn from. It's marked in red, and can't win.

## What's proved

- Every chart that the game makes has one song per position, and no song that returns.
- Every remark on a tape is true of its chart, and no other chart that keeps the rules makes them all true. Each tape is checked as it's made, by a solver that's proved never to cross out a chart that fits. That making a tape always succeeds is only tested.
- A week's biggest climber, biggest faller or highest new entry is never tied, and a new entry is never said to climb. The sign-off's biggest hit is never tied on points.
- The player's chart never has two songs in a square, or one song twice in a week.
- A ticked remark is true, and a crossed one is false, however the chart is finished within the rules. That remarks do get their ticks and crosses is only tested.
- A chart wins only if every square is right, and one that keeps the rules and fits every remark always wins.
- A hint reports a wrong record whenever there is one, and never blames a right one. A song that it reveals is right, and follows from the player's records and the remarks that it cites. That there's always a hint to give is only tested.

These proofs are about remarks as remarks.stet defines them, and not about their English or what's drawn.

## What's only tested

The host's wording, the filter for misleading remarks, the lines, pencil notes, the red mark on a song that returns, the points, undo, saving, the keys, dragging and the layout. test/every_tape.sh makes all 2,997 tapes, and finishes each by hints alone. The order of the closing tune is tested, but its sound isn't.

## The code

It's all in site/src.

| Files | What they have |
|-|-|
| chart, remarks | The rules, and what each remark means |
| options, facts, clues, solver, puzzle | Deduction, and the proof that a puzzle has one answer |
| tapes, summers, host, maker | Making a puzzle from a tape's number |
| singles, wording | Titles, and the host's words |
| board, hints, lines, standings | The player's chart, and what follows from it |
| shelf, game, keyboard, countdown | State and saving |
| app, masthead, crate, grid, toolbar, coach, transcript, sign_off, help, artwork | The views |

Saved games and links name a puzzle only by its show and number. So a change to how puzzles are made, even to the solver's strength, spoils them. test/every_tape.sh pins every tape's singles, chart and remarks.

The page uses Stet's look, icons, dialogs, tooltips, shortcuts and undo. It leaves out these parts:

- **extra/data_table,** since the grid is a game board laid over a drawing, with nothing to sort or filter, and the standings are a bar chart.
- **extra/sortable,** since a week is filled in any order, with gaps, and placing one song mustn't shift the others.
- **Tabs,** since each show is a link with its own address.
- **Toasts,** since a message about the chart should stay beside it for as long as it's true.
