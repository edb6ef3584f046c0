// A maze with its whole past, as a file or a link. Nothing is left to chance, so it's enough to
// keep where the maze began and the edits that were made to it.
import bytes { Bytes }
import codec
import crc
import ./picture/style { Style }
import ./rules/state { Edit, State }
import ./scenes/scene { Scene }

// The last byte is the version of the rules. If a step or an edit ever comes to do something else,
// raise it, so that old saves are refused and don't open as other mazes.
const signature: List<u8> = ['m', 'a', 'z', 'e', 1]
const checksum_size = 4
const longest_link = 8000

// Nothing else would stop a file from using up the memory. This holds about 350,000 Draw edits.
pub const largest_file = 8_000_000

// Edits are written in batches, so that a long history can be read over many frames.
const edits_per_batch = 1000
const largest_batch = 250 * edits_per_batch

// - `fingerprint` is of the scene's start, which another version may build differently.
// - `time` and `end` are as in a timeline.
pub data Save {
  scene: Scene,
  fingerprint: u32,
  style: Style,
  batches: List<List<u8>>,
  time: Size,
  end: Size,
} where time <= end and batches.size <= 10_000

Save is Bytes

data Batch is Bytes { edits: Map<Size, Edit> = Map() }

pub fn fingerprint_of(start: State) -> u32 {
  rooms = start.maze.rooms.map(room => {
    (room.place.x, room.place.y, room.spin.sign, room.door, room.exits.map(exit => exit.to))
  })

  crc.crc32(0, bytes.encode((rooms, start.maze.walkers[..], start.pours[..])))
}

pub spec fn is_in(batch: [u8], time: Size, change: Edit) -> Bool {
  any written: Batch {
    bytes.spells(batch, written) and written.edits.get(time) == change
  }
}

pub spec fn has_only(batch: [u8], edits: Map<Size, Edit>) -> Bool {
  any written: Batch {
    bytes.spells(batch, written) and is_part_of(written.edits, edits)
  }
}

pub spec fn is_part_of(part: Map<Size, Edit>, whole: Map<Size, Edit>) -> Bool {
  every time, change in part { whole.get(time) == change }
}

// Whether the batches have all of these edits, each at its time, and no others.
pub spec fn hold(batches: [List<u8>], edits: Map<Size, Edit>) -> Bool {
  (every batch in batches { has_only(batch, edits) }) and every time, change in edits {
    any batch in batches { is_in(batch, time, change) }
  }
}

pub fn batches_of(edits: Map<Size, Edit>) -> List<List<u8>> {
  claim hold(result, edits)

  var batches = List<List<u8>>(), batch = Batch {}
  for time, change in edits {
    invariant is_part_of(batch.edits, edits) and every full in batches { has_only(full, edits) }
    invariant every seen, made in edits {
      _rest.has(seen)
        or batch.edits.get(seen) == made
        or any full in batches { is_in(full, seen, made) }
    }

    if batch.edits.size == edits_per_batch {
      batches.push(bytes.encode(batch))
      batch = Batch {}
    }

    batch.edits[time] = change
  }

  batches + [bytes.encode(batch)]
}

pub fn edits_in(batch: [u8]) -> Map<Size, Edit>? {
  claim if result is some(edits) {
    every written: Batch {
      if bytes.spells(batch, written) { edits == written.edits }
    }
  }

  if batch.size > largest_batch { none } else { bytes.try_decode<Batch>(batch)?.edits }
}

pub fn file_name(scene: Scene, steps: Size) -> Text {
  "{scene.title.lower_ascii().replace(" ", "-")}-step-{steps}.maze"
}

pub fn Save.to_file(self) -> List<u8> {
  claim from_file(result) == self

  var file = signature + bytes.encode(self)
  file.put_be32(crc.crc32(0, file))
  file
}

pub fn from_file(file: [u8]) -> Save? {
  claim never panics

  if file.size < checksum_size { return none }
  sealed = file[..file.size - checksum_size]
  if file.be32(sealed.size) != crc.crc32(0, sealed) { return none }
  bytes.try_decode<Save>(try sealed.strip_prefix(signature))
}

// `page` is the page's address, with no fragment. Returns none if the link would be too long.
pub fn link_to(page: Str, file: [u8]) -> Text? {
  claim if result is some(link) {
    link.size <= 8000
      and link.starts_with("{page}#")
      and file_in(link.bytes[page.size + 1..]) == file
  }

  link = "{page}#{codec.base64_with(file, codec.base64_url_safe)}"
  if link.size <= longest_link { link } else { none }
}

// `fragment` is what follows a link's #.
pub fn file_in(fragment: [u8]) -> List<u8>? {
  if fragment.size > longest_link { return none }
  codec.from_base64_exact(fragment, codec.base64_url_safe)
}
