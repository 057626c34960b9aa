import ./coach { Coach }
import ./crate { Crate }
import ./grid { Grid }
import ./masthead { Masthead }
import ./transcript { Transcript }

view Page() {
  <div class="studio dark">
    <Masthead/>
    <main>
      <section class="desk" aria-label="Your chart">
        <Crate/>
        <Grid/>
        <Coach/>
      </section>
      <Transcript/>
    </main>
  </div>
}
