// An essay on the four-bar linkage.
import ./chapters/bars { Bars }

view Page() {
  <main class="essay">
    <Bars/>
  </main>
}
