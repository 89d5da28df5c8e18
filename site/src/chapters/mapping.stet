// The chapter on Grashof's rule, in which the reader fills in a map of the types of motion.
import ../figure/controls { Controls }
import ../figure/sliders { Sliders }
import ../figure/stage { Stage }
import ../figure/state { bench }
import ../figure/type_map { TypeMap }
import ../figure/verdict { Verdict }
import ../rules/lengths { Lengths }
import ../rules/mechanism { Mechanism }
import ../rules/motion { Kind }
import ./chapter { Section }

const starting_angle = 70.0

// As many of these as can be are on the map that the chapter opens with.
table example_of(kind: Kind) -> Lengths {
  :crank_rocker  => Lengths(110, 30, 70, 85)
  :rocker_crank  => Lengths(110, 85, 70, 30)
  :double_crank  => Lengths(60, 130, 110, 110)
  :double_rocker => Lengths(110, 130, 70, 115)
  :triple_rocker => Lengths(110, 70, 70, 70)
  :no_loop       => Lengths(110, 14, 70, 14)
  :change_point  => Lengths(110, 45, 70, 85)
  :parallelogram => Lengths(110, 60, 110, 60)
  :kite          => Lengths(110, 70, 70, 110)
  :rhombus       => Lengths(110, 110, 110, 110)
  :locked_flat   => Lengths(110, 20, 70, 20)
}

pub view Mapping() {
  live linkage = bench(
    "mapping",
    Mechanism(example_of(:crank_rocker), starting_angle),
    starts_with_flywheel: true,
  )
  live kind = motion.classify(@linkage.lengths)
  var found = Set.of([@kind])

  task note_discovery {
    restart on @kind

    @found.add(@kind)
  }

  <Section chapter={:mapping}>
    <div class="prose">
      <p>
        "By now you may suspect that there's a rule. Franz Grashof published it in 1883. Add the "
        "shortest link to the longest. If that's less than the other two together, the shortest link "
        "can turn fully against all the rest, so it matters only where that link is. If it's more, "
        "everything rocks."
      </p>
      <p>
        "Since the rule only compares sums, its borders are straight lines, and it can be drawn as a "
        "map. Every point below is a linkage. Drag the marker into the blank regions to fill them in. "
        "One type appears only when you make the "
        <b class="link-ground">"ground"</b>
        " shorter than the "
        <b class="link-coupler">"coupler"</b> ", and five live on the borders themselves."
      </p>
    </div>
    <div class="figure paired">
      <div class="picture">
        <TypeMap lengths={@linkage.lengths} found={@found} on.pick={@linkage.resize(value)}/>
      </div>
      <div class="machine">
        <Stage bench={@linkage}/>
        <Controls bench={@linkage}/>
      </div>
      <div class="panel">
        <Sliders bench={@linkage}/>
        <Verdict lengths={@linkage.lengths}/>
        <Legend
          found={@found}
          current={@kind}
          on.choose={@linkage.set_up(example_of(value), starting_angle)}
        />
      </div>
    </div>
    <div class="prose">
      <p>
        "On a border the two sums are exactly equal, and one millimeter either way makes a different "
        "machine. The arrow keys move the marker by just that much, or you can pick a name from the "
        "list to be taken there. A designer stays well clear of the borders, since no workshop cuts a "
        "link exactly."
      </p>
    </div>
  </Section>
}

view Legend(found: Set<Kind>, current: Kind, on.choose: Kind) {
  <div class="legend">
    <h4>"Found {found.size} of {Kind.all.size}"</h4>
    <div class="chips">
      for kind in Kind.all {
        <button
          class="small kind-{kind.name}"
          class.found={found.has(kind)}
          aria-pressed={kind == current}
          on.click={on.choose(kind)}
        >
          <i class.border={kind.is_borderline}></i>
          {kind.title}
        </button>
      }
    </div>
  </div>
}
