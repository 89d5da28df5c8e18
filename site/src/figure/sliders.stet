// A slider for each link's length.
import ../rules/lengths { Length, Link, max_length, min_length }
import ./state { bench }

pub view Sliders(bench: bench, links: [Link] = Link.all) {
  <div class="sliders">
    for link in links {
      length = bench.lengths.get(link)
      <div
        class="slider link-{link.name}"
        style.--share="{F64(length - min_length) / F64(max_length - min_length)}"
      >
        <span>{link.title}</span>
        <input
          type="range"
          aria-label="{link.title} length"
          min={min_length}
          max={max_length}
          value={length}
          on.input={bench.stretch(link, value)}
        />
        <span class="length">"{length} mm"</span>
      </div>
    }
  </div>
}
