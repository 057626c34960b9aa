// How to play, and what the host's words mean.
import icons { Icon }
import widgets/dialog
import widgets/shortcuts
import ./keyboard

const glossary: List<(Text, Text)> = [
  ("New entry", "On the chart this week, and not last week."),
  (
    "Climber, faller",
    "On the chart in both weeks, and moved. Entering isn't climbing, and dropping out isn't falling.",
  ),
  ("Biggest, highest", "Said only when there's no tie."),
  ("Swapped places", "Each song now has the position that the other had last week."),
  (
    "A third straight week",
    "At that position this week and the two before, but not the week before those.",
  ),
  ("Peaked", "Reached that position at least once, and never went higher."),
  ("Never above", "Was the lower of the two in every week that they shared the chart."),
]

pub view HelpButton() {
  var is_open = false

  <button class="ghost opener" aria-label="How to play" on.click={@is_open = true}>
    <Icon name={icons.book_open}/>
    <span>"How to play"</span>
  </button>
  if @is_open {
    <dialog.Dialog class="help" aria-labelledby="help-title" on.close={@is_open = false}>
      <header>
        <h2 id="help-title">"How to play"</h2>
        <button class="ghost icon" aria-label="Close" on.click={@is_open = false}>
          <Icon name={icons.x}/>
        </button>
      </header>
      <Rules/>
      <Controls/>
    </dialog.Dialog>
  }
}

view Rules() {
  <p>
    "Rebuild six weeks of the chart from what the host said. Each week has one song per position, "
    "and a song that drops out never returns. Just one chart fits, and you never have to guess."
  </p>
  <h3>"What the host means"</h3>
  <dl class="terms">
    for (term, meaning) in glossary key term {
      <dt>{term}</dt>
      <dd>{meaning}</dd>
    }
  </dl>
}

view Controls() {
  <h3>"Filling in the chart"</h3>
  <p>
    "Pick up a record by its sleeve, or by its title in the transcript, and choose a square. If you "
    "aren't sure yet, note its possible places with the pencil, or with a right click. A remark is "
    "ticked once your records make it true."
  </p>
  <h3>"Keys"</h3>
  <p>
    "On the chart, the arrows move and Backspace clears. Type a song's letter to place it, or hold "
    "Shift to pencil it in."
  </p>
  <shortcuts.Sheet commands={keyboard.commands}/>
}
