// Names a linkage's type of motion, and shows the sums that decide it.
import ../rules/lengths { Lengths, Link, moving_links }
import ../rules/motion { Kind }

table describe(kind: Kind) -> Str {
  :crank_rocker  => "The input is shortest, so it spins while the others rock."
  :rocker_crank  => "The output is shortest, so it spins, if it's carried through the input's dead points."
  :double_crank  => "The ground is shortest, so all three moving links spin."
  :double_rocker => "The coupler is shortest, so it turns somersaults while the others rock."
  :triple_rocker => "No link can turn fully, whichever is held still."
  :change_point  => "The links can fold into one line, and leave it in two ways."
  :parallelogram => "Opposite links are equal. Each time it lies flat, it can cross itself."
  :kite          => "Neighboring links are equal in pairs, so it can fold in half."
  :rhombus       => "All four links are equal, so it's both a parallelogram and a kite."
  :locked_flat   => "The loop closes only as a straight line, and nothing can move."
  :no_loop       => "The other three links can't reach across the longest."
}

pub view Verdict(lengths: Lengths) {
  kind = motion.classify(lengths)
  [shortest, second, third, longest] = lengths.ranked() else return

  <div class="verdict">
    <header>
      <h3>{kind.title}</h3>
      if kind.is_borderline { <span class="badge warning">"Borderline"</span> }
    </header>
    if lengths.slack() > 0 {
      <Sum label="Shortest + longest" lengths={lengths} links={[shortest, longest]}/>
      <Sum label="The other two" lengths={lengths} links={[second, third]}/>
    } else {
      <Sum label="Longest" lengths={lengths} links={[longest]}/>
      <Sum label="The other three" lengths={lengths} links={[shortest, second, third]}/>
    }
    <p>
      {describe(kind)}
      if kind.is_borderline and lengths.slack() > 0 { " The {spinners(lengths)} can spin." }
    </p>
  </div>
}

fn spinners(lengths: Lengths) -> Text {
  names = moving_links.filter(link => motion.fate(lengths, link) == :spins).map(link => link.name)
  if names is [first, second, third] {
    "{first}, {second} and {third}"
  } else {
    names.join(" and ")
  }
}

// The links laid end to end. Both of a verdict's sums are drawn to one scale.
view Sum(label: Str, lengths: Lengths, links: [Link]) {
  total = links.sum(link => Int(lengths.get(link)))
  scale = max(lengths.extremes(), lengths.middles())

  <div class="sum">
    <span>{label}</span>
    <b>"{total} mm"</b>
    <div aria-hidden="true">
      for link in links {
        length = lengths.get(link)
        <i class="link-{link.name}" style.width="{100.0 * F64(length) / F64(scale)}%">"{length}"</i>
      }
    </div>
  </div>
}
