// How to play, and what the host's words mean.
import icons { Icon }
import widgets/dialog
import widgets/shortcuts
import ./keyboard

const glossary: List<(Text, Text)> = [
  ("New entry", "On the chart this week, and not last week."),
  (
    "Climber, faller",
    "On the chart in both weeks, and moved. Entering isn't climbing, and dropping out isn't falling.",
  ),
  ("Biggest, highest", "Said only when there's no tie."),
  ("Swapped places", "Each song now has the position that the other had last week."),
  (
    "A third straight week",
    "At that position this week and the two before, but not the week before those.",
  ),
  ("Peaked", "Reached that position at least once, and never went higher."),
  ("Never above", "Was the lower of the two in every week that they shared the chart."),
]

pub view HelpButton() {
  var is_open = false

  <button class="ghost opener" aria-label="How to play" on.click={@is_open = true}>
    <Icon name={icons.book_open}/>
    <span>"How to play"</span>
  </button>
  if @is_open {
    <dialog.Dialog class="help" aria-labelledby="help-title" on.close={@is_open = false}>
      <header>
        <h2 id="help-title">"How to play"</h2>
        <button class="ghost icon" aria-label="Close" on.click={@is_open = false}>
          <Icon name={icons.x}/>
        </button>
      </header>
      <Rules/>
      <Controls/>
    </dialog.Dialog>
  }
}

view Rules() {
  <p>
    "Rebuild six weeks of the chart from what the host said. Each week has one song per position, "
    "and a song that drops out never returns. Just one chart fits, and you never have to guess."
  </p>
  <h3>"What the host means"</h3>
  <dl class="terms">
    for (term, meaning) in glossary key term {
      <dt>{term}</dt>
      <dd>{meaning}</dd>
    }
  </dl>
}

view Controls() {
  <h3>"Filling in the chart"</h3>
  <p>
    "Pick up a record by its sleeve, or by its title in the transcript, and choose a square. If you "
    "aren't sure yet, note its possible places with the pencil, or with a right click. A remark is "
    "ticked once your records and rulings make it true. Notes are only guesses, and don't count."
  </p>
  <h3>"Rulings"</h3>
  <dl class="rulings">
    <dt>"Strike"</dt>
    <dd>
      "The song isn't in this square. Take the Strike tool, and choose the square. Its letter is slashed."
    </dd>
    <dt>"In"</dt>
    <dd>
      "The song is somewhere on the chart this week. Put its record in the week's In tray, under the chart."
    </dd>
    <dt>"Out"</dt>
    <dd>
      "The song is off the chart this week. Put its record in the week's Out tray. In and Out replace each other."
    </dd>
  </dl>
  <p>
    "Do the same again to remove a ruling. One that your records go against turns red, and doesn't "
    "count. Erase clears a square's record, or else its notes and strikes, and it empties a tray."
  </p>
  <h3>"Keys"</h3>
  <p>
    "On the chart, the arrows move and Backspace clears. Type a song's letter to place it, or hold "
    "Shift to pencil it in. The letter makes a strike while Strike is on, and an In or an Out in "
    "the trays, which are below the last position."
  </p>
  <shortcuts.Sheet commands={keyboard.commands}/>
}
