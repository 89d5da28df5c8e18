// What a figure shows in place of a linkage whose links can't be joined.
import ../rules/lengths { Lengths }

pub view NoLoop(lengths: Lengths) {
  [a, b, c, longest] = lengths.ranked() else return
  (reach, gap) = (lengths.total() - lengths.longest(), -lengths.slack())

  <div class="no-loop" role="status">
    <h3>"These links can't form a loop"</h3>
    <p>
      "The " <b class="link-{longest.name}">{longest.name}</b> " is {lengths.longest()} mm long. "
      "Even end to end, the other three reach only "
      "{lengths.get(a)} + {lengths.get(b)} + {lengths.get(c)} = {reach} mm."
    </p>
    <p>
      "Shorten it, or lengthen them, by {gap} mm to close the loop, and by more to let it move."
    </p>
  </div>
}
