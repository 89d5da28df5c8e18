// An essay on the four-bar linkage.
import ./chapters/assemblies { Assemblies }
import ./chapters/bars { Bars }

view Page() {
  <main class="essay">
    <Bars/>
    <Assemblies/>
  </main>
}
