import ./masthead { Masthead }
import ./transcript { Transcript }

view Page() {
  <div class="studio dark">
    <Masthead/>
    <main>
      <Transcript/>
    </main>
  </div>
}
