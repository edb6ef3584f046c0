// Says what the colors of the rooms mean.
import ./stage

pub view ColorKey() {
  <div class="key">
    <span class="muted wide-only">"Door points"</span>
    <ul aria-label="Colors of the ways that a door can point">
      for meaning in stage.report.style.coloring.meanings() {
        <li>
          for k, color in meaning.colors key k {
            level = color.to_srgb().map(part => (part * 255).round())
            <span
              class="swatch"
              style.background-color="rgb({level.r}, {level.g}, {level.b})"
            ></span>
          }
          {meaning.way}
        </li>
      }
    </ul>
  </div>
}
