# The Missing Music Charts

A logic puzzle. Six weeks of a record chart are lost, and only the radio host's chatter survives. Put each song back where it was, and the positions join into a chart of rises and falls.

Pick up a record by its sleeve, or by its title in the transcript, and choose a square. You can also drag its sleeve, or type its letter. The pencil notes a song's possible places. Strike rules a song out of a square, and the trays under each week rule it In or Out. A remark is ticked when your chart makes it true, and crossed when your chart goes against it. A hint is one step. It points to a square or names a song, shows what it rests on, and reveals the rest only if you ask. Once the chart is restored, the host signs off with the summer's biggest hit, its biggest climb and the standings.

There are three shows, from a Top 4 with six songs to a Top 6 with ten, and each has 999 tapes. A link such as `?show=midnight&tape=12` always gives the same puzzle. Your work is saved in the browser.

The page is written in Stet, whose pages are experimental. It has only been tried in Chromium. These commands need Node 22.15 or later.

    stet run --watch                 # serves it at http://127.0.0.1:8080
    stet test                        # some of the page tests need Chromium
    stet test --scripts              # also plays every tape, and tries forced colors
    stet prove
    stet release                     # writes the site to site/dist

## The rules

- Each week has exactly one song per position, and a song that drops out never returns.
- The host says "biggest" or "highest" only when there's no tie, and a new entry is never a climber.

Where SPEC.md is silent, the page decides:

- Dropping out isn't falling. Nothing comes before week 1, so that week has no new entries or moves.
- "A third straight week" means exactly three in a row.
- "Never above" compares two songs in the weeks when both are on the chart.
- The host avoids remarks that are true but could mislead. A biggest climber always has a runner-up, a streak is the song's first spell at that position, and a song that's "never above" its rival never charted without it.
- The player's own chart may bring a song back, since that's a mistake to learn from. It's marked in red, and can't win.
- Undo goes back to when the tab came to this tape, or to when another tab last changed this tape's chart, and 1,000 moves at most.
- Only sleeves can be dragged, and not titles or placed records.
- A damaged save loses just what's damaged: a mark, a ruling or a tape that can't be read, a mark or a ruling that's outside its show, a record that clashes with an earlier one, or an In or Out that a later one replaces. A tape whose show or number can't be read is dropped, and no other tape changes. Damage that leaves another valid tape's name, such as 12 turned into 13, can't be noticed, and the work is then taken for that tape's. A save that isn't a JSON object at all is set aside whole, and the player starts afresh. The page doesn't announce either.
- Saves stay in local storage, where a browser that's killed can lose the last minute of moves.
- The address needn't name the tape. One that names none opens the tape that was last played in any tab.
- A window up to 896 wide has the transcript under the chart, which is pinned if the window is at least 640 high. A wider one has them side by side, and from 576 high it shows everything with no scrolling, the coach's warnings included.
- With forced colors, light or dark, a strike is still slashed. What a hint highlights has a dashed frame. What's red has a double frame, but for a ruling, which is filled in, and a warning, which is underlined.
- Ticks and crosses don't reason from a song's never returning, since that's the player's deducing.

### Rulings

- A **strike** says that a song isn't in a square. **Out** says that it's off the chart in a week, and **In** that it's somewhere on it. In and Out replace each other.
- Each is a move for Undo, Redo, Start over and saving, and the page makes none unasked. Erase clears a square's record, or else its notes and strikes, and it empties a tray.
- A record covers the other songs' strikes in its square, and they can't be changed until it's lifted.
- Notes are guesses, and count for nothing. Rulings count as records do, for ticks, crosses, tails and returns.
- A week is **full** when every square has a record, or when the songs that are placed or In, each counted once, exactly equal its positions. That counts for ticks, crosses, tails and returns, and the page adds no Out. Too many Ins don't fill a week, and bring no warning. Clashes and hints don't count a week's Ins.
- A song that's placed or In on both sides of a week where it's Out, or that's full without it, has returned. The later record or In is red.
- A note is hidden while a strike or an Out excludes it, and can't be pencilled.
- Records may go against a ruling: in a struck square, in an Out week, or by filling every square of a week without an In song. The ruling is then red, the coach names its song and week, and it counts for nothing while the clash lasts. Of several clashes, the coach names one in the earliest week, after any return.
- Winning depends on records alone, and a restored chart shows no rulings.

### Hints

- A wrong record is reported first, and then a wrong ruling.
- Any other hint is one step. Besides the player's records and rulings, and one song per position, it rests on one remark, or on the rule that a song never returns, or on neither.
- A step that settles a square comes first, preferring one that needs no remark. A square is settled when one song is left for it, or when it's the last square left for a song that must be on the chart.
- Otherwise the step offers rulings about the one song that it names, which are revealed in one move. None is already plain: made before, about a song that's placed that week, or shutting a song out of squares that records, strikes and Outs have already closed to it.
- After Hint, its words, its button and the words of any remark that it rests on are in view together, in any window at least 320 wide and 375 high. A window that's too short to show the transcript's remark with the chart stays with the chart, and the coach quotes the remark.
- What a screen reader is told of a hint includes the heading and the words of any remark that it rests on.
- A hint goes when a record or a ruling changes.
- From an empty chart, hints alone finish every tape within three hints per square, each appearing within a second.

### The sign-off

- After the biggest hit, the host tells of the summer's biggest climb: the song, the places that it gained from one week to the next, and the week that it arrived in. The line isn't a remark, so it has no tick and isn't counted.
- If climbs tie, even two by one song, none is called the biggest. The host names them all, as sharing the honors, and all are marked.
- Each stretch of line that the host tells of is outlined on the chart, and no other is.
- The line and the outline show just while the chart is restored, and the In and Out rows just while it isn't.
- When a chart is restored, or opened again, the top of the sign-off comes into view with all of the host's words. In a window under 360 wide, the words may need scrolling. A reload keeps the place that the player had scrolled a phone's page to, and so does Back.

### What must always hold

- Whatever a hint reveals is right, and follows from what it cites and the player's records and rulings. It never blames a right one, and an unfinished chart always has a hint.
- A ticked remark is true, and a crossed one false, on every chart that keeps the rules and fits the player's records and unclashing rulings.
- No ruling moves a record, or stops a right chart from winning.
- A climb that the host tells of happened on this tape's chart, and is marked there. Nothing about it shows before the chart is restored.
- A tape that can't be read never passes for another.
- Every tape keeps its songs, chart and remarks, and old saves still open.

## What's proved

- **Charts.** Every chart that the game makes is its show's size, with one song per position, and no song that returns.
- **One answer.** Every remark on a tape is true of its chart, and no other chart that keeps the rules makes them all true. The solver never crosses out a chart that fits.
- **The host's terms.** A song is a week's biggest climber, biggest faller or highest new entry just when it beats all the others, so never in a tie. A new entry is never said to climb, or a song that drops out to fall, and a streak's length is exact.
- **Fair remarks.** A tape's remarks name only its own songs, and none misleads in the three ways above.
- **The player's chart** never has two songs in a square, one song twice in a week, or a song both In and Out. Placing, erasing and pencilling change only the marks that they should, and no ruling changes a record or a note. That a new ruling removes no other, except its opposite In or Out, is only tested.
- **Notes.** A note shows just while its square is empty, its song has no position that week, and no strike or Out excludes it.
- **Clashes.** Records go against a ruling in just the three ways above, and never against one that could be right along with them.
- **Ticks.** However the player's chart is finished, a ticked remark is true and a crossed one is false, even if a song returns. It's only tested that remarks do get their ticks and crosses, as in a week that Ins fill, that a full chart settles them all, and that a clashing ruling changes none.
- **Lines** join two squares in neighboring weeks just when a song has a record in each. A record has a tail, for entering or dropping out, toward a neighboring week where its song is Out, or that's full without it. Every tail is right however the chart is finished.
- **A song that returns** is found just when the rule above says so. None is blamed if the chart could still be finished with no return.
- **Winning.** A chart wins only if every square is right, and one that keeps the rules and fits every remark always wins, whatever its rulings.
- **Hints about mistakes.** A hint reports a wrong record whenever there is one, or else a wrong ruling, and never blames a right one.
- **Other hints** offer a song for an empty square, with no record displaced, or rulings about one song. What's offered is right. It follows from the player's records and rulings, one song per position, and at most one thing that the hint cites: a remark on the tape, or the rule that a song never returns. It's only tested that there's always a hint, that steps come in the order above, and that their rulings are new.
- **The sign-off** lists each song once, with the points that it earned on the chart, from most to fewest. A song is the biggest hit just when it earned more than every other.
- **The biggest climb.** The game picks out the chart's biggest climb, or all that tie, each once. None is a new entry, and none is picked until every square is right. It's only tested that the host and the outline then give those climbs, with the right songs, weeks and number of places.
- **Saves.** A loaded chart has only its tape's songs and squares, and a tape that isn't in the save opens empty. An unfinished chart comes back as it was, and a finished one comes back finished, with no rulings. Saving one tape changes no other, and only a finished chart marks a tape as restored. Writing the save to the browser and reading it back are only tested. So is rescuing a damaged one, and dropping a tape whose name can't be read.

The proofs have two limits in common:

- "Finishing" a chart means filling it in while keeping the player's records and unclashing rulings. If those leave no way to fill it, as when a song is In but struck from every square, nothing is proved about whether its ticks, crosses and tails are right.
- They cover the game's rules, and not the page around them. The host's English, what's drawn or highlighted, and what a click or a key does are only tested. That includes Undo, a hint's "Reveal it" and "Take it off", and handing the rules the right tape and chart.

## What's checked as it runs

- Each tape's chart and remarks are checked on every call that makes it, and the page panics if they break the rules or leave two answers. The first two proofs rest on that check, so they don't say that making a tape succeeds. That's tested for every tape.
- A save is checked as it's read, for a tape with no show or number, for numbers that no show has, for records that clash, and for a song that's both In and Out.

## What's only tested

- **Every tape.** test/every_tape.sh makes all 2,997, holds their singles, charts and remarks to a fingerprint, finishes each by hints alone, in three per square at most, and finds a climb to salute on each. It runs native code, and page tests check a few links of each show in the page's JavaScript. Hints also have to finish random boards of right records and rulings. Their speed was measured by hand, at under a tenth of a second in Chromium on six Midnight tapes.
- **The host's English.** listener.tests reads a line back into a remark, with no code from the wording. Every way of saying every remark has to come back as that remark, so a new or changed line fails until the listener is taught it. Nine tapes' transcripts are read from the page in the same way. Whether the listener has the English right is a matter for a reader, and so is whether the small talk says nothing about the chart.
- **Two tabs.** Their charts, undo, redo and hints are compared with a model, over random steps.
- **Hints on the page.** That a hint is in view is tested for every hint of three tapes, in drawn windows. That it announces its remark is tested for every hint of two. No real phone or screen reader was used.
- **Forced colors.** test/forced_colors.mjs plays a tape in Chromium, and checks that each mark that changes the picture in the usual colors does so in forced ones. Whether a mark is easy to read was judged by eye, with the themes emulated.
- **The page.** The glossary, the coach's words, the sign-off's words, the drawing, the keys, dragging and the layout are tested by example. The order of the closing tune is tested, but its sound isn't.

## The code

It's all in site/src, but for the scripts in test/, and the program in checks/ that test/every_tape.sh builds.

| Files | What they have |
|-|-|
| chart, remarks | The rules, and what each remark means |
| options, facts, clues, solver, puzzle | Deduction, and the proof that a puzzle has one answer |
| tapes, summers, host, maker | Making a puzzle from a tape's number |
| singles, wording, lessons | Titles, the host's words, and the coach's words for a hint's rulings |
| board, rulings, hints, lines, standings, climbs | The player's chart, and what follows from it |
| progress, shelf, game, keyboard, countdown | State and saving |
| app, masthead, crate, grid, toolbar, coach, transcript, sign_off, help, artwork | The views |

Saved games and links name a puzzle only by its show and number. So a change to how puzzles are made, even to the solver's strength, spoils them. test/every_tape.sh pins every tape's singles, chart and remarks.

The page uses Stet's look, icons, dialogs, tooltips, shortcuts and undo. It leaves out these parts:

- **extra/data_table,** since the grid is a game board laid over a drawing, with nothing to sort or filter, and the standings are a bar chart.
- **extra/sortable,** since a week is filled in any order, with gaps, and placing one song mustn't shift the others.
- **Tabs,** since each show is a link with its own address.
- **Toasts,** since a message about the chart should stay beside it for as long as it's true.
