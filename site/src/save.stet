// A maze with its whole past, as a file or a link. Nothing is left to chance, so it's enough to
// keep where the maze began and the edits that were made to it.
import bytes { Bytes }
import codec
import crc
import ./picture/style { Style }
import ./rules/state { Edit, State }
import ./scenes/scene { Scene }

// The last byte is the version of the rules. If a step or an edit ever comes to do something else,
// raise it, so that old saves are refused and don't open as other mazes.
const signature: List<u8> = ['m', 'a', 'z', 'e', 1]
const checksum_size = 4
const longest_link = 8000

// A file is read all at once, so a much larger one could stop the page from answering.
pub const largest_file = 4_000_000

// - `fingerprint` is of the scene's start, which another version may build differently.
// - `edits`, `time` and `end` are as in a timeline.
pub data Save {
  scene: Scene,
  fingerprint: u32,
  style: Style,
  edits: Map<Size, Edit>,
  time: Size,
  end: Size,
} where time <= end

Save is Bytes

pub fn fingerprint_of(start: State) -> u32 {
  rooms = start.maze.rooms.map(room => {
    (room.place.x, room.place.y, room.spin.sign, room.door, room.exits.map(exit => exit.to))
  })

  crc.crc32(0, bytes.encode((rooms, start.maze.walkers[..], start.pours[..])))
}

pub fn Save.file_name(self) -> Text {
  steps = @time - @edits.count((time, _) => time < @time)
  "{@scene.title.lower_ascii().replace(" ", "-")}-step-{steps}.maze"
}

pub fn Save.to_file(self) -> List<u8> {
  claim from_file(result) == self

  var file = signature + bytes.encode(self)
  file.put_be32(crc.crc32(0, file))
  file
}

pub fn from_file(file: [u8]) -> Save? {
  claim never panics

  if file.size < checksum_size { return none }
  sealed = file[..file.size - checksum_size]
  if file.be32(sealed.size) != crc.crc32(0, sealed) { return none }
  bytes.try_decode<Save>(try sealed.strip_prefix(signature))
}

// `page` is the page's address, with no fragment. Returns none if the link would be too long.
pub fn link_to(page: Str, file: [u8]) -> Text? {
  claim if result is some(link) {
    link.size <= 8000
      and link.starts_with("{page}#")
      and file_in(link.bytes[page.size + 1..]) == file
  }

  link = "{page}#{codec.base64_with(file, codec.base64_url_safe)}"
  if link.size <= longest_link { link } else { none }
}

// `fragment` is what follows a link's #.
pub fn file_in(fragment: [u8]) -> List<u8>? {
  if fragment.size > longest_link { return none }
  codec.from_base64_exact(fragment, codec.base64_url_safe)
}
