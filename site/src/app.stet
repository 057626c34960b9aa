import widgets/dialog
import widgets/tooltips
import ./coach { Coach }
import ./crate { Crate }
import ./game
import ./grid { Grid }
import ./keyboard
import ./masthead { Masthead }
import ./toolbar { Toolbar }
import ./transcript { Transcript }

view Page() {
  <div class="studio dark" on.keydown={keyboard.press_anywhere(event)}>
    <Masthead/>
    <main>
      <section id="desk" class="desk" aria-label="Your chart">
        <Crate/>
        <Grid key={game.tape.seed()}/>
        <Toolbar/>
        <Coach/>
      </section>
      <Transcript/>
    </main>
    <dialog.ConfirmDialog/>
    <tooltips.Tooltips/>
  </div>
}
