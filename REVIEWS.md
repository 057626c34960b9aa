# Reviews

These are as the reviewers wrote them. Their three bugs have since been fixed or made limits, and README.md has today's rules. Four questions are still open, all from the first review: Undo under the finger, rulings that leave no possible chart, bad links and lost work.

## 2027-01-08, at ec29ba8

Three small bugs turned up, each against a rule in README.md. No tape, hint or salute was found to be wrong.

**Tried.** A separate reader of the host's English found every remark true on all 2,997 tapes, and brute force found just one answer on Breakfast tapes 1 to 40. The built page was played in Chromium: restoring a chart in 18 window sizes, by hints and from either end of the transcript; Back, and odd addresses; two tabs, with one frozen or left and returned to; keys that are held, or pressed in a dialog; dragging; rulings that contradict each other; a long Undo; and saves that are damaged, cut short, full or interrupted.

### Bugs

1. **One damaged letter in a save can lose another tape's work, or give away its answer.** It takes a damaged save, so it will be rare.
   - Input: on Midnight tape 12, place A at number 2 in week 4. On Midnight tape 1, place I and A at numbers 1 and 2 in week 1. In local storage's `shelf`, change `"number":12` to `"numbet":12`, and open Midnight tape 1.
   - Right: tape 1 has its I and A, since "a damaged save loses just what's damaged".
   - Seen: they're gone, and tape 1 has tape 12's record. The next move drops them from `shelf`, though the old text is kept in `shelf.replaced`.
   - Likewise, with `{"restored":[{"show":"midnight","numbet":12}]}`, Midnight tape 1 was never played and should be empty. It opens restored, with its sign-off. Damage to `"show"` does the same to the Breakfast tape of that number.
2. **Undo stops after 1,000 moves.**
   - Input: on Breakfast tape 1, place D and B, and then pencil a note on and off for 1,000 moves. Undo as far as it goes.
   - Right: an empty chart, since "Undo goes back to when the tab came to this tape".
   - Seen: Undo is disabled after 1,000 steps, with D and B still placed. Each note and strike is a move, so a long Midnight game could get there.
3. **The host's longest words are cut off in a window of 320 by 640.**
   - Input: restore Midnight tape 232 in that window, from the top of the page.
   - Right: all of the host's words are in view, as README.md and the ticket say.
   - Seen: the last line of the salute is below the screen's edge. It fits at 360 by 640.

### For the owner to decide

- **Should Back bring the host's words into view?** At 390 by 800, open a restored Midnight tape 8, scroll down to "Play another tape", tap it, and go Back. The scroll is kept, so "That's our summer!" and most of the words are behind the pinned chart. README.md excepts only a reload.
- **Should a short phone keep the chart in view?** Under 640 px of height, it isn't pinned. At 375 by 553, the first Hint on Midnight tape 19 scrolls to its remark, and leaves the chart, the hint's words and "Reveal it" about 300 px or more above the screen. Restoring a chart while reading the end of the transcript leaves the outlined climb off the screen too.
- **Should Undo stay under the finger?** At 390 by 800, restore Midnight tape 7, tap a record to follow its line, and tap Undo twice in the same place. The In and Out rows come back under the second tap, which rules that song In for week 4, and Redo is lost.
- **Should rulings that leave no possible chart get their own warning?** On Breakfast tape 1, rule D In for week 1 and strike it from all four squares. No ruling is red, but the remark that Echo Motel is week 2's biggest climber is crossed. Five Ins in that Top 4 week get no warning at all. Hint is the only way to be told which ruling is wrong.
- **Should a bad link say so?** `?show=midnight&tape=12.`, with a sentence's full stop, opens the last tape played, or Breakfast tape 1, without a word. So does `show=Midnight`.
- **Is this much lost work acceptable?** README.md allows all three, and the first two were settled in an earlier ticket. A save that lacks its last character opens every tape empty, unannounced. A browser that was killed lost the two moves of its last two seconds. Start over can't be undone after a look at the next tape.

## 2027-01-08, at 5133eee

No new bug turned up. The code hasn't changed since the review above, so its three bugs and six questions stand, and weren't tried again.

**Tried,** all on the released page in Chromium:

- **Every tape, as the page's JavaScript makes it.** A separate reader and an exhaustive search found just one answer to each of the 2,997 transcripts, and it's the chart that's drawn. Each tape's standings, biggest hit, salute and outlines are right. The slowest took 0.8 s to open.
- **Random play against a separate model:** about 16,000 steps on 79 games, with wrong moves, Erase, Undo, Redo and reloads. The squares, trays, clashes, returns and the count of each song's lines and tails always matched, and no tick or cross that was sampled was false. Each of about 3,600 hints blamed a real mistake or followed from what it cited. The coach's words gave just the rulings that were revealed.
- **Every hint on Midnight tapes 1 and 19,** in nine window sizes. The cited remark was never hidden by the pinned chart.
- **Also:** a save with about 1,000 unfinished tapes (under 0.2 s a move); storage that's blocked, or cleared from another tab; Caps Lock, a Russian layout, and keys after the focused button goes; double clicks on "Reveal it" and "Clear the chart"; stopping and restarting the tune; ten notes in a square; large type; forced colors; and the accessibility tree. No real screen reader or phone was used.

### For the owner to decide

- **Should the game work in a high-contrast theme?** With forced colors emulated, on Breakfast tape 1, strike D from number 1 in week 1. The square shows a plain bold D with no slash, which reads as "D goes here", though How to play says that it's slashed. Hint speaks of "the highlighted remark", but neither the remark nor the square is marked.
- **Should a hint say which remark it means?** On an empty Breakfast tape 1, press Hint. The coach says "Your chart and the highlighted remark are enough to settle number 1 in week 2", but nothing in the accessibility tree tells that remark from the other 13. So a player who listens can't learn what the hint rests on.
- **Should a short laptop window show the coach?** At 1280 by 585, press Hint on Midnight tape 19. The button is in view, but the hint's words and "Reveal it" are wholly below the window's edge, and the page doesn't scroll to them. The coach's warnings go in the same place. It fits at 1366 by 625.
- **Should four Ins fill a Top 4 week?** On Breakfast tape 1, place F at number 4 in week 2, and rule A, B, D and E In for week 3. "Foam Party Blues has just dropped off the chart" has to be true, but it isn't ticked, though How to play says that a remark is ticked "once your records and rulings make it true". Place F in week 4 too, and there's no warning of a return. Hints don't count a week's songs either: on Breakfast tape 5, taking every hint, the 16th offers rulings, though week 3's biggest faller already settles number 1 in week 2.
- **Should more than the sleeves be draggable?** README.md says to pick up a record by its sleeve or its title, and that "you can also drag it". Dragging a title from the transcript does nothing, and nor does dragging a placed record to another square.
