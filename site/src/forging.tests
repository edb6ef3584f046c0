// Saves for tests. They're written directly and not by a world, so they can hold anything.
import ./rules/state { Edit }
import ./save { Save, fingerprint_of }
import ./scenes/scene { Scene }

// Each edit is at its own time, and the slider is at its end.
pub fn forged_at(scene: Scene, edits: [(Size, Edit)], end: Size) -> Save {
  Save {
    scene,
    fingerprint: fingerprint_of(scene.start()),
    style: scene.style(),
    batches: save.batches_of(Map.of(edits, pair => pair)),
    time: end,
    end,
  }
}

// The edits come first, one after another, and then the steps.
pub fn forged(scene: Scene, edits: [Edit], steps: Size) -> Save {
  forged_at(
    scene,
    List.filled_by(edits.size, time => (Size(time), edits[time])),
    edits.size + steps,
  )
}

pub fn link_for(saved: Save) -> Text {
  save.link_to("/", saved.to_file()) else panic("it's too big")
}
