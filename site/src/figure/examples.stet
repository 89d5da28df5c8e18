// Buttons that set a bench up with lengths that are worth a look.
import ../rules/lengths { Lengths }
import ../rules/mechanism { Mechanism }
import ./state { bench }

pub data Example { key title: Text, lengths: Lengths, degrees: F64 = 70.0 }

pub fn Example.mechanism(self) -> Mechanism { Mechanism(@lengths, @degrees) }

pub view Examples(bench: bench, examples: [Example]) {
  <div>
    <h4>"Try"</h4>
    <div class="chips">
      for example in examples {
        <button
          class="small"
          aria-pressed={bench.lengths == example.lengths}
          on.click={bench.set_up(example.lengths, example.degrees)}
        >
          {example.title}
        </button>
      }
    </div>
  </div>
}
