// The key to the colors.
import test_tabs { BrowserTab, css }
import ./browsing { choose, click, open_page, text }

with test_tabs

// The colors that the key shows beside this word.
fn swatches(tab: BrowserTab, way: Str) -> List<Text> {
  row = tab.texts(css(".key li")).find(way) else return []
  target = ".key li:nth-child({row + 1}) .swatch"
  List.filled_by(tab.count(css(target)), k => {
    style = tab.attribute(css("{target}:nth-child({k + 1})"), "style") else ""
    Text((style.cut('(').1 else "").cut(')').0)
  })
}

const gold = "233, 180, 76"
const crimson = "163, 31, 72"
const dark_blue = "35, 43, 133"
const teal = "20, 143, 138"

test "a key says what the colors mean, and follows the coloring" {
  set_time_limit(20m)
  (width, height) = each((1280, 800), (390, 844))
  tab = open_page(width: width, height: height)
  choose(tab, "Labyrinth")
  expect text(tab, ".key li") == "north | east | south | west"
  expect swatches(tab, "east") == [gold] and swatches(tab, "south") == [crimson]
  expect swatches(tab, "west") == [dark_blue] and swatches(tab, "north") == [teal]

  click(tab, "Colors")
  click(tab, "Color by in, out and round")
  expect text(tab, ".key li") == "in | out | round"
  expect swatches(tab, "out") == [gold] and swatches(tab, "in") == [dark_blue]
}
