// Shows how evenly the room under the pointer has dealt out its visitors.
import icons { Icon }
import ../inspection { Inspection }
import ./stage

pub view Inspector() {
  <section class="inspector" class.idle={stage.report.inspection is none}>
    if stage.report.inspection is some(room) {
      <RoomCounts room={room}/>
    } else {
      <p class="muted">"Point at a room to see how many it has sent down each exit."</p>
    }
  </section>
}

view RoomCounts(room: Inspection) {
  walkers = room.walkers.with_noun("walker", "walkers")

  if room.tallies.is_empty() {
    <p>"{walkers} here, and no way out."</p>
  } else {
    <p>"{walkers} coming. Sent so far:"</p>
    <ul>
      for k, tally in room.tallies key k {
        <li class.next={tally.is_next}>
          <span class="arrow" role="img" aria-label={tally.way()} style.rotate="{tally.degrees}deg">
            <Icon name={icons.arrow_right}/>
          </span>
          {tally.sent.with_commas()}
          if tally.is_next { <small>" next"</small> }
        </li>
      }
    </ul>
  }
}
