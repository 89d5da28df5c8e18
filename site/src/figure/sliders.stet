// Sliders that look like the links that they stretch.
import icons { Icon }
import ../rules/lengths { Link, max_length, min_length, nearest_length }
import ./state { bench }

pub view Sliders(bench: bench, links: [Link] = Link.all) {
  <div>
    for link in links {
      <Slider
        class="link-{link.name}"
        title={link.title}
        label="{link.title} length"
        range={(min_length, max_length)}
        unit=" mm"
        amount={bench.lengths.get(link)}
        on.slide={bench.stretch(link, nearest_length(F64(value)))}
      />
    }
  </div>
}

pub view Slider(
  title: Str,
  label: Str,
  range: (Int, Int),
  unit: Str,
  amount: Int,
  on.slide: Int,
  ...div,
) {
  (least, most) = range
  <div class="slider" style.--share="{F64(amount - least) / F64(most - least)}" ...>
    <span>{title}</span>
    <input
      type="range"
      aria-label={label}
      min={least}
      max={most}
      value={amount}
      on.input={on.slide(value)}
    />
    <span class="length">"{amount}{unit}"</span>
    <button
      class="ghost icon"
      aria-label="{label}: less"
      disabled={amount == least}
      on.click={on.slide(amount - 1)}
    >
      <Icon name={icons.minus}/>
    </button>
    <button
      class="ghost icon"
      aria-label="{label}: more"
      disabled={amount == most}
      on.click={on.slide(amount + 1)}
    >
      <Icon name={icons.plus}/>
    </button>
  </div>
}
