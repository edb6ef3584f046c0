// Shows how evenly the room that's pointed at, or chosen, has dealt out its visitors.
import icons { Icon }
import ../inspection { Inspection }
import ./stage

// Any more than this may have to be scrolled. style.css keeps `--height-for-counts-in-sight` for
// them.
const counts_in_sight = 16

live is_long = stage.report.inspection is some(room) and room.tallies.size > counts_in_sight

pub view Inspector() {
  <section class="inspector" class.idle={stage.report.inspection is none} class.long={@is_long}>
    if @is_long {
      <p class="muted advice">
        "Click the room with Look to keep its counts here, and scroll them."
      </p>
    }
    if stage.report.inspection is some(room) {
      <RoomCounts room={room}/>
    } else {
      <p class="muted">"Point at a room to see how many it has sent down each exit."</p>
    }
  </section>
}

view RoomCounts(room: Inspection) {
  walkers = room.walkers.with_noun("walker", "walkers")

  if room.tallies.is_empty() {
    <p>"{walkers} here, and no way out."</p>
  } else {
    <p>"{walkers} coming. Sent so far:"</p>
    <ul>
      for k, tally in room.tallies key k {
        <li class.next={tally.is_next}>
          <span class="arrow" role="img" aria-label={tally.way()} style.rotate="{tally.degrees}deg">
            <Icon name={icons.arrow_right}/>
          </span>
          {tally.sent.with_commas()}
          if tally.is_next { <small>" next"</small> }
        </li>
      }
    </ul>
  }
}
