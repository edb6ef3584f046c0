// Says why a rewind has paused, or else how a lone walker is getting on.
import ./stage

pub view Banner() {
  report = stage.report

  <div class="banner" role="status">
    if report.motion == :paused_at_drawing {
      <p>"Press Rewind again to take back the drawing."</p>
    } else if report.is_trapped {
      <p>"The walker is in a room that has no way out."</p>
    } else if report.walkers == 1 {
      match report.tour_length {
        none => <p>"The walker is wandering. No repeat has been seen yet."</p>
        some(length) => <p class="found">
          <strong>"A tour of {length.with_commas()} steps."</strong>
          " The walker and every door now repeat for ever."
        </p>
      }
    }
  </div>
}
