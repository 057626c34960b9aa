# The Missing Music Charts

This is a logic puzzle that's played in a web page. Six weeks of a record chart are lost, and only the radio host's chatter survives. You work out where each song stood in each week, and the positions join into a chart of rises and falls. Just one chart fits what the host said, and you never have to guess.

Each puzzle is called a tape. There are three shows, and each has 999 tapes. Breakfast is a Top 4 with six songs, Drivetime is a Top 5 with eight, and Midnight is a Top 6 with ten. Your work is saved in the browser.

## Run it

The page is written in Stet, whose pages are experimental, and it has only been tried in Chromium. You need `stet`, and Node 22.15 or later. Run this in the project's folder:

    stet run --watch

Then open <http://127.0.0.1:8080/?show=breakfast&tape=1>.

## How to play

The page has four parts.

- The **chart** has a square for each position in each week. Under each week are two trays, called In and Out.
- The **records** are in their sleeves above the chart. There's one for each song, and each has a letter.
- The **transcript** has the host's **remarks**, which are all true. A remark is ticked when your chart makes it true, and crossed when your chart goes against it.
- The **coach** is the line of text under the chart's tools. It says what to do next, warns of mistakes, and gives the hints.

Pick up a record by its sleeve, or by its title in the transcript, and choose a square. You can also drag its sleeve, or type its letter. The chosen tool decides what happens there. Place puts the record down, Pencil notes that the song might be there, Strike says that it isn't, and Erase clears the square. Put a record in a tray to say that its song was on the chart that week, or off it. Strikes, Ins and Outs are called **rulings**.

A line joins a song's records in neighboring weeks. A dotted line to the foot of the chart is a **tail**, and shows that the song entered or dropped out there.

If you're stuck, press Hint. It points to a square or names a song, shows what it rests on, and reveals the rest only if you ask. When every square is right, the chart is **restored**, and the host signs off with the summer's biggest hit, its biggest climb and the standings.

### Your first moves

These start from an empty Breakfast tape 1, at the address above.

1. Under Week 2, the host says "That was Foam Party Blues, this week's number four." Click the sleeve marked F, and then the square for number 4 in week 2. The record lands there, the remark is ticked, and the top of the transcript says "1/14 fit".
2. Under Week 3, the host says that Foam Party Blues "has just dropped off the chart." You're still holding F, so click week 3's Out tray. That remark is ticked too, which makes "2/14 fit", and the record grows a tail.
3. Press Hint. The coach says "Your chart and the highlighted remark are enough to settle number 1 in week 2." The highlighted remark is week 3's "A second straight week at number one for Barefoot Radar." Press "Reveal it", and Barefoot Radar lands in that square.
4. The same remark gives you week 3. Click the sleeve marked B, and then the square for number 1 in week 3. A line now joins the two records.

## The rules

SPEC.md is the owner's brief, and these rules fill in what it leaves open. Those in bold must always hold.

### Charts and tapes

- Each week has exactly one song per position, and a song that drops out never returns.
- **Every tape keeps its songs, chart and remarks,** so a link such as `?show=midnight&tape=12` always gives the same puzzle.
- An address needn't name a tape. One that names none opens the tape that was last played in any tab.

### What the host means

- The host says "biggest" or "highest" only when there's no tie.
- A new entry is never a climber, and dropping out isn't falling. Nothing comes before week 1, so that week has no new entries or moves.
- "A third straight week" means exactly three in a row.
- "Never above" compares two songs in the weeks when both are on the chart.
- The host avoids remarks that are true but could mislead. A biggest climber always has a runner-up, a streak is the song's first spell at that position, and a song that's "never above" its rival never charted without it.

### Records, notes and rulings

- A strike says that a song isn't in a square. Out says that it's off the chart in a week, and In that it's somewhere on it. In and Out replace each other.
- Each ruling is a move for Undo, Redo, Start over and saving. The page makes none unasked, not even an Out for a song that a full week leaves out.
- A record covers the other songs' strikes in its square, and they can't be changed until it's lifted.
- Pencil notes are guesses, and count for nothing. A note is hidden while a strike or an Out excludes it, and can't be pencilled then.
- Erase clears a square's record, or else its notes and strikes, and it empties a tray.
- Only sleeves can be dragged, and not titles or placed records.
- **No ruling moves a record, or stops a right chart from winning,** since winning depends on records alone.

### Ticks, tails and returns

- Rulings count as records do, for ticks, crosses, tails and returns.
- For those, a week is *full* when every square has a record, or when the songs that are placed or In, each counted once, exactly equal its positions. Too many Ins don't fill a week, and bring no warning.
- A song has *returned* if it's placed or In on both sides of a week where it's Out, or that's full without it. The page lets you do that, since it's a mistake to learn from. The later record or In is red, and a chart whose records bring a song back can't win.
- Ticks and crosses don't reason from a song's never returning, since that's the player's deducing.
- **A ticked remark is true, and a crossed one false, on every chart that keeps the rules and fits the player's records and unclashing rulings.**

### Clashes

- Records *clash* with a ruling when they go against it: in a struck square, in an Out week, or by taking every square of a week without an In song. Clashes don't count a week's Ins.
- The ruling is then red, and counts for nothing while the clash lasts.
- The coach names the ruling's song and week. Of several clashes, it names one in the earliest week, after any return.

### Hints

- A wrong record is reported first, and then a wrong ruling.
- Any other hint is one step. Besides the player's records and rulings, and one song per position, it rests on one remark, or on the rule that a song never returns, or on neither. Hints don't count a week's Ins.
- A step that settles a square comes first, preferring one that needs no remark. A square is settled when one song is left for it, or when it's the last square left for a song that must be on the chart.
- Otherwise the step offers rulings about the one song that it names, which are revealed in one move. None is already plain: made before, about a song that's placed that week, or shutting a song out of squares that records, strikes and Outs have already closed to it.
- A hint goes when a record or a ruling changes.
- From an empty chart, hints alone finish every tape within three hints per square, and each appears within a second.
- **Whatever a hint reveals is right, and follows from what it cites and the player's records and rulings. It never blames a right one, and an unfinished chart always has a hint.**

### The sign-off

- A restored chart shows no rulings, and the In and Out rows show just while the chart isn't restored.
- After the biggest hit, the host tells of the summer's biggest climb: the song, the places that it gained from one week to the next, and the week that it arrived in. That sentence isn't a remark, so it has no tick and isn't counted.
- If climbs tie, even two by one song, none is called the biggest. The host names them all, as sharing the honors.
- **Each climb that the host tells of happened on this tape's chart, and its stretch of line is outlined there.** No other stretch is outlined.
- **The host's sentence and the outline show just while the chart is restored, and nothing about the climb shows before.**

### Undo and saving

- Undo goes back to when the tab came to this tape, or to when another tab last changed this tape's chart, and 1,000 moves at most.
- Work is saved in the browser's local storage, and **old saves still open.**
- A damaged save loses just what's damaged: a mark, a ruling or a tape that can't be read, a mark or a ruling that's outside its show, a record that can't stand with an earlier one, or an In or Out that a later one replaces. A save that isn't a JSON object at all is set aside whole, and the player starts afresh. The page doesn't announce either.
- **A tape that can't be read never passes for another.** If its show or number can't be read, it's dropped, and no other tape changes. Damage that leaves another valid tape's name, such as 12 turned into 13, can't be noticed, and the work is then taken for that tape's.

### Layout

Sizes are in CSS pixels.

- A window up to 896 wide has the transcript under the chart, which is pinned to the top if the window is at least 640 high. A wider one has them side by side, and from 576 high it shows everything with no scrolling, the coach's warnings included.
- After Hint, its words, its button and the words of any remark that it rests on are in view together, in any window at least 320 wide and 375 high. A window that's too short to show the transcript's remark with the chart stays with the chart, and the coach quotes the remark.
- When a chart is restored, or opened again, the top of the sign-off comes into view with all of the host's words. In a window under 360 wide, the words may need scrolling. A reload keeps the place that the player had scrolled a phone's page to, and so does Back.

### Screen readers and forced colors

- What a screen reader is told of a hint includes the heading and the words of any remark that it rests on.
- With forced colors, light or dark, a strike is still slashed. What a hint highlights has a dashed frame. What's red has a double frame, but for a ruling, which is filled in, and a warning, which is underlined.

## Known limits

- On a phone, undoing the move that restored a chart brings the In and Out rows back under the finger, so a second tap meant for Undo can make a ruling and lose Redo.
- Rulings that leave no possible chart, such as a song that's In but struck from every square, get no warning of their own, and only Hint says which one is wrong.
- A mistyped link, such as one with `show=Midnight` or `tape=12.`, opens the tape that was last played, or else Breakfast tape 1, without saying so.
- Work can be lost without a word: a browser that's killed can lose the last minute of moves, a save that's cut short opens every tape empty, and Start over can't be undone after a look at another tape.

## What's proved

Stet's prover checks these for every possible input.

- **Charts.** Every chart that the game makes is its show's size, with one song per position, and no song that returns.
- **One answer.** Every remark on a tape is true of its chart, and no other chart that keeps the rules makes them all true. The solver never crosses out a chart that fits.
- **The host's terms.** A song is a week's biggest climber, biggest faller or highest new entry just when it beats all the others, so never in a tie. A new entry is never said to climb, or a song that drops out to fall, and a streak's length is exact.
- **Fair remarks.** A tape's remarks name only its own songs, and none misleads in the three ways that the host avoids.
- **The player's chart** never has two songs in a square, one song twice in a week, or a song both In and Out. Placing, erasing and pencilling change only the marks that they should, and no ruling changes a record or a note. That a new ruling removes no other, except its opposite In or Out, is only tested.
- **Notes.** A note shows just while its square is empty, its song has no position that week, and no strike or Out excludes it.
- **Clashes.** Records go against a ruling in just the three ways under Clashes, and never against one that could be right along with them.
- **Ticks.** However the player's chart is finished, a ticked remark is true and a crossed one is false, even if a song returns. It's only tested that remarks do get their ticks and crosses, as in a week that Ins fill, that a full chart settles them all, and that a clashing ruling changes none.
- **Lines** join two squares in neighboring weeks just when a song has a record in each. A record has a tail, for entering or dropping out, toward a neighboring week where its song is Out, or that's full without it. Every tail is right however the chart is finished.
- **A song that returns** is found just when the rule above says so. None is blamed if the chart could still be finished with no return.
- **Winning.** A chart wins only if every square is right, and one that keeps the rules and fits every remark always wins, whatever its rulings.
- **Hints about mistakes.** A hint reports a wrong record whenever there is one, or else a wrong ruling, and never blames a right one.
- **Other hints** offer a song for an empty square, with no record displaced, or rulings about one song. What's offered is right. It follows from the player's records and rulings, one song per position, and at most one thing that the hint cites: a remark on the tape, or the rule that a song never returns. A hint that offers rulings always cites one of those. It's only tested that there's always a hint, that steps come in the order above, and that their rulings are new.
- **The sign-off** lists each song once, with the points that it earned on the chart, from most to fewest. A song is the biggest hit just when it earned more than every other.
- **The biggest climb.** The game picks out the chart's biggest climb, or all that tie, each once. None is a new entry, and none is picked until every square is right. It's only tested that the host and the outline then give those climbs, with the right songs, weeks and number of places.
- **Saves.** A loaded chart has only its tape's songs and squares, and a tape that isn't in the save opens empty. An unfinished chart comes back as it was, and a finished one comes back finished, with no rulings. Saving one tape changes no other, and only a finished chart marks a tape as restored. Writing the save to the browser and reading it back are only tested. So is rescuing a damaged one, and dropping a tape whose name can't be read.

The proofs have two limits in common:

- "Finishing" a chart means filling it in while keeping the player's records and unclashing rulings. If those leave no way to fill it, as when a song is In but struck from every square, nothing is proved about whether its ticks, crosses and tails are right.
- They cover the game's rules, and not the page around them. The host's English, what's drawn or highlighted, and what a click or a key does are only tested. That includes Undo, a hint's "Reveal it" and "Take it off", and handing the rules the right tape and chart.

## What's checked as it runs

- Each tape's chart and remarks are checked on every call that makes it, and the page panics if they break the rules or leave two answers. The first two proofs rest on that check, so they don't say that making a tape succeeds. That's tested for every tape.
- A save is checked as it's read, for a tape with no show or number, for numbers that no show has, for records that can't both stand, and for a song that's both In and Out.

## What's only tested

- **Every tape.** test/every_tape.sh makes all 2,997, holds their singles, charts and remarks to a fingerprint, finishes each by hints alone, in three per square at most, and finds a climb to salute on each. It runs native code, and page tests check a few links of each show in the page's JavaScript. Hints also have to finish random boards of right records and rulings. Their speed was measured by hand, at under a tenth of a second in Chromium on six Midnight tapes.
- **The host's English.** listener.tests reads a line back into a remark, with no code from the wording. Every way of saying every remark has to come back as that remark, so a new or changed line fails until the listener is taught it. Nine tapes' transcripts are read from the page in the same way. Whether the listener has the English right is a matter for a reader, and so is whether the small talk says nothing about the chart.
- **Two tabs.** Their charts, undo, redo and hints are compared with a model, over random steps.
- **Hints on the page.** That a hint is in view is tested for every hint of three tapes, in drawn windows. That it announces its remark is tested for every hint of two. No real phone or screen reader was used.
- **Forced colors.** test/forced_colors.mjs plays a tape in Chromium, and checks that each mark that changes the picture in the usual colors does so in forced ones. Whether a mark is easy to read was judged by eye, with the themes emulated.
- **The page.** The glossary, the coach's words, the sign-off's words, the first moves above, the drawing, the tools, the keys, dragging and the layout are tested by example. The order of the closing tune is tested, but its sound isn't.

## The code

These commands check it and release it.

    stet test                        # some of the page tests need Chromium
    stet test --scripts              # also plays every tape, and tries forced colors
    stet prove                       # proves the claims
    stet release                     # writes the site to site/dist

It's all in site/src, but for the scripts in test/, and the program in checks/ that test/every_tape.sh builds.

| Files | What they have |
|-|-|
| chart, remarks | The rules, and what each remark means |
| options, facts, clues, solver, puzzle | Deduction, and the proof that a puzzle has one answer |
| tapes, summers, host, maker | Making a puzzle from a tape's number |
| board, rulings | The player's records, notes and rulings |
| face_value, hints | The reading of a board that doesn't count a week's Ins, for clashes and hints |
| head_count, lines, comebacks | The reading that does count them, for ticks, tails and returns |
| standings, climbs | What the sign-off tells of |
| singles, wording, coach_words, phrases | Titles, the host's remarks, the coach's sentences, and the names of weeks and squares |
| tools, keyboard | What a click, a drop or a key does |
| game, countdown | The game that's being played, and the closing tune |
| progress, shelf | What's saved, and which tape is playing |
| app, masthead, crate, grid, toolbar, coach, transcript, sign_off, help, artwork | The views |

A file's tests are beside it, in a .tests file of the same name. Four files have the tests' shared helpers: player.tests plays the page, sight.tests says what's in view, saves.tests builds saves, and samples.tests has charts and boards. A style sheet is beside its view too, and app.css explains the sizes that several of them share.

Saved games and links name a puzzle only by its show and number. So a change to how puzzles are made, even to the solver's strength, spoils them. test/every_tape.sh pins every tape's singles, chart and remarks.

The page uses Stet's look, icons, dialogs, tooltips, shortcuts and undo. It leaves out these parts:

- **extra/data_table,** since the grid is a game board laid over a drawing, with nothing to sort or filter, and the standings are a bar chart.
- **extra/sortable,** since a week is filled in any order, with gaps, and placing one song mustn't shift the others.
- **Tabs,** since each show is a link with its own address.
- **Toasts,** since a message about the chart should stay beside it for as long as it's true.
