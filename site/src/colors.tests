// The key to the colors.
import shading { vec2 }
import test_tabs { BrowserTab, css }
import ./browsing { choose, click, open_page, text }
import ./floor { angle_of, place_of }
import ./picture/palette { Coloring }
import ./rules/room { Room, Spin }

with test_tabs

// The colors that the key shows beside this word.
fn swatches(tab: BrowserTab, way: Str) -> List<Text> {
  row = tab.texts(css(".key li")).find(way) else return []
  target = ".key li:nth-child({row + 1}) .swatch"
  List.filled_by(tab.count(css(target)), k => {
    style = tab.attribute(css("{target}:nth-child({k + 1})"), "style") else ""
    Text((style.cut('(').1 else "").cut(')').0)
  })
}

const gold = "233, 180, 76"
const crimson = "163, 31, 72"
const dark_blue = "35, 43, 133"
const teal = "20, 143, 138"

test "a key says what the colors mean, and follows the coloring" {
  set_time_limit(20m)
  (width, height) = each((1280, 800), (390, 844))
  tab = open_page(width: width, height: height)
  choose(tab, "Labyrinth")
  expect text(tab, ".key li") == "north | east | south | west"
  expect swatches(tab, "east") == [gold] and swatches(tab, "south") == [crimson]
  expect swatches(tab, "west") == [dark_blue] and swatches(tab, "north") == [teal]

  click(tab, "Colors")
  click(tab, "Color by in, out and round")
  expect text(tab, ".key li") == "in | out | round"
  expect swatches(tab, "out") == [gold] and swatches(tab, "in") == [dark_blue]
}

// What a person would call the ways north, east, south and west from a room that's north of the
// middle.
table words(coloring: Coloring) -> [Str; 4] {
  :compass      => ["north", "east", "south", "west"]
  :kaleidoscope => ["out", "round", "in", "round"]
}

test "in every coloring, a room has a color that the key gives for the way its door points" {
  set_time_limit(20m)
  tab = open_page()
  choose(tab, "Cascade")
  for coloring in Coloring.all {
    click(tab, "Colors")
    click(tab, coloring.label)
    for k, way in [vec2(0, -1), vec2(1, 0), vec2(0, 1), vec2(-1, 0)] {
      shown = swatches(tab, words(coloring)[k])
      for spin in Spin.all {
        cloth = coloring.cloth(Room(place_of(vec2(0, -3)), spin), angle_of(way)).to_srgb() * 255
        expect shown.has("{cloth.r.to_fixed(0)}, {cloth.g.to_fixed(0)}, {cloth.b.to_fixed(0)}")
      }
    }
  }
}
