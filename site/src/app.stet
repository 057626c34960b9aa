import widgets/dialog
import widgets/tooltips
import ./coach { Coach }
import ./crate { Crate }
import ./grid { Grid }
import ./masthead { Masthead }
import ./toolbar { Toolbar }
import ./transcript { Transcript }

view Page() {
  <div class="studio dark">
    <Masthead/>
    <main>
      <section class="desk" aria-label="Your chart">
        <Crate/>
        <Grid/>
        <Toolbar/>
        <Coach/>
      </section>
      <Transcript/>
    </main>
    <dialog.ConfirmDialog/>
    <tooltips.Tooltips/>
  </div>
}
