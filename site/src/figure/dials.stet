// A dial for each moving link, which fills as that link swings.
import ../rules/lengths { moving_links }
import ../rules/swings { Swings }

pub view Dials(swings: Swings) {
  <div>
    <h4>"Swung so far"</h4>
    <dl class="dials">
      for link in moving_links {
        degrees = swings.degrees(link)
        <div class="link-{link.name}">
          <dt>{link.title}</dt>
          <dd class.full={swings.has_spun(link)} style.--swing="{degrees}deg">
            // This rounds down, since only a full turn may read as 360.
            if swings.has_spun(link) {
              "Full turn"
            } else {
              "{(degrees + 0.0005).floor().to_fixed(0)}°"
            }
          </dd>
        </div>
      }
    </dl>
  </div>
}
