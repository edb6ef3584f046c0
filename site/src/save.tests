import ./forging { forged, forged_at }
import ./rules/place { Place, farthest }

const page = "https://example.org/toys/revolving-door-maze/"

fn at(x: Int, y: Int) -> Place { Place { x, y } }

// These aren't any maze's own colors, so a file has to spell them out.
const picked = Style { emphasis: :quilt, coloring: :compass }

fn two_rooms() -> Save {
  saved = forged(:blank, [:corridor(at(0, 0), at(1000, 0)), :pour(at(0, 0), 100)], 20)
  Save { ..saved, style: picked }
}

expect file_name(:rose, 5000) == "rose-window-step-5000.maze"

test "the largest edits are all read back, however they fall into batches" {
  count = each(0, 1, 1000, 1001, 2500)
  corner = at(-farthest, -farthest)
  times = List.filled_by(count, k => Size(Size.largest() - k))
  edits = Map.of(times, time => (time, Edit.weave(List.filled(25, corner))))
  var found = Map<Size, Edit>()
  for batch in batches_of(edits) {
    for time, change in edits_in(batch) else panic("it was refused") { found[time] = change }
  }

  expect found == edits
}

test "running for longer adds only a few bytes" {
  short = Save { ..forged(:rose, [], 0), style: picked }
  long = Save { ..short, time: 1_000_000_000, end: 1_000_000_000 }
  expect short.to_file().size < 100 and long.to_file().size <= short.to_file().size + 8
}

test "a file is refused if it's cut short or added to, or if any byte is changed" (flip: u8) {
  file = two_rooms().to_file()
  expect from_file(file) == two_rooms() and from_file(file + [flip]) is none
  for k, byte in file {
    var changed = copy file
    changed[k] = byte ^ max(flip, 1)
    expect from_file(file[..k]) is none and from_file(changed) is none
  }
}

test "a link is refused if it's cut short anywhere" {
  link = link_to("", two_rooms().to_file()) else panic("it's too long")
  for end in 1..=link.size {
    opened = from_file(file_in(link.bytes[1..end]) else [])
    expect opened == (if end == link.size { two_rooms() } else { none })
  }
}

test "another version's file is refused, though its checksum is right" {
  version = each(0, 1, 2)
  var file: List<u8> = concat(["maze", [u8(version)], bytes.encode(two_rooms())])
  file.put_be32(crc.crc32(0, file))
  expect (from_file(file) is none) == (version != 1)
}

test "any starting maze fits in a link with 200 Draw edits and ten pours, however far and late" {
  // This is a year of running at top speed.
  late: Size = 1_000_000_000_000
  corner = at(-farthest, -farthest)
  edits = List.filled_by(210, k => {
    (
      Size(late + k),
      if k < 200 { Edit.corridor(corner, corner) } else { Edit.pour(corner, 100_000) },
    )
  })

  for scene in Scene.all {
    saved = Save { ..forged_at(scene, edits, 2 * late), style: picked }
    expect link_to(page, saved.to_file()) is not none
  }
}

test "a link may have 8,000 characters, counting the page's address, but no more" {
  file = List.filled(5997, u8(0))
  expect link_to("abc", file)?.size == 8000 and link_to("abcd", file) is none
}

test "a fingerprint tells the starting mazes apart, and notices one door or one walker" {
  var fingerprints = Set.of(Scene.all.map(scene => fingerprint_of(scene.start())))
  expect fingerprints.size == 9
  for change in [Edit.turn(at(500, 500)), Edit.release(at(1500, 500))] {
    var state = Scene.garden.start()
    state.apply(change)
    expect fingerprints.add(fingerprint_of(state))
  }
}
