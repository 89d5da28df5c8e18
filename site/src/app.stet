// An essay on the four-bar linkage.
import ./chapters/assemblies { Assemblies }
import ./chapters/bars { Bars }
import ./chapters/curves { Curves }
import ./chapters/guess { Guess }
import ./chapters/mapping { Mapping }
import ./chapters/opening { Opening }
import ./chapters/pushing { Pushing }
import ./chapters/timing { Timing }
import ./chapters/tuning { Tuning }

view Page() {
  <main class="essay">
    <Opening/>
    <Bars/>
    <Assemblies/>
    <Guess/>
    <Curves/>
    <Pushing/>
    <Mapping/>
    <Timing/>
    <Tuning/>
  </main>
}
