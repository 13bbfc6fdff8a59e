// Looking at the map, with x. captions.tests has more on the words that it shows.
import random
import extra/tui { Style }
import ./app { App }
import ./grid { Spot }
import ./keyboard { frame_after, lines_after, press, valley_4_until_bedtime }
import ./landscape
import ./onlooker
import ./screens { below_map, map_top, screen_of }
import ./sketch { app_in, app_of, patchy_map, set_fate, waking_in }
import ./winter

// The style of each character on the map, in reading order.
fn map_styles(state: App) -> List<Style> {
  screen_of(state)[map_top..below_map]
    .flat_map(row => row.flat_map(run => List.filled(run.text.char_count(), run.style)))
}

// The spot of each character on the map that has this style. A whole cell is listed twice.
fn spots_styled(state: App, is_wanted: fn(Style) -> Bool) -> List<Int> {
  styles = map_styles(state)
  List.filled_by(styles.size, at => at).filter(at => is_wanted(styles[at])).map(at => at / 2)
}

fn map_text(state: App) -> List<Text> {
  screen_of(state)[map_top..below_map].map(row => row.map(run => copy run.text).join(""))
}

test "x puts a cursor on the mother, which any walking key moves as far as the map's edge" {
  (keys, column, row) = each(
    (["\x1b[A", "w", "k"], 1, 0),
    (["\x1b[C", "d", "l"], 39, 1),
    (["\x1b[B", "s", "j"], 1, 17),
    (["\x1b[D", "a", "h"], 0, 1),
  )
  var state = app_in(["..", ".D"])
  expect press(edit state, "x").lines()[23].contains("n next place")
  expect state.cursor == grid.spot_at(1, 1)
  _ = press(edit state, keys[each(0..3)].repeat(40))
  expect state.cursor == grid.spot_at(column, row) and state.family.summer.turn == 0
}

test "x or Esc ends looking, and brings back the screen as it was" {
  var state = App.new(4)
  before = press(edit state, "")
  expect press(edit state, "xnww" + each("x", "\x1b")) == before and state.cursor is none
}

test "the help, a canceled quit and the other map all keep the cursor" {
  (key, page, back) = each(
    ("?", "x  look at the map", "x"),
    ("q", "Quit, and lose this family?", "n"),
    ("\t", "Showing her map", "m"),
  )
  var state = app_in(["D.%"])
  looking = press(edit state, "xd")
  expect press(edit state, key).contains(page)
  expect press(edit state, back) == looking and state.cursor == 1
}

test "while looking, no other key does anything" {
  var state = app_in(["DY"], fat: 80)
  looking = press(edit state, each("", "d") + ".".repeat(21) + "x")
  (turn, cursor, message) = (state.family.summer.turn, state.cursor, copy state.message)
  for byte in 10..128 {
    key = "{Char(u8(byte))}"
    if "wasdhjklnfmx?q\x1b".contains(key) { continue }
    expect press(edit state, key) == looking
    expect state.family.summer.turn == turn and state.cursor == cursor and state.message == message
  }
}

test "n goes round the sites and the den on the showing map, in reading order" {
  // Neither bear can see the hive, and only the mother the bee tree.
  (keys, stops) =
    each(("x", [44, 80, 2, 41, 44]), ("x\t", [80, 2, 41, 80, 2]), ("xsss", [2, 41, 44, 80, 2]))
  var state = app_in(["..%...", ".D..YH", "f....."])
  _ = press(edit state, keys)
  for stop in stops {
    _ = press(edit state, "n")
    expect state.cursor == stop
  }
}

test "in valley 4, looking tells of the berry patch and the way there, and takes no time" {
  var state = App.new(4)
  way = "15 turns away. You'd arrive on day 6, 15 turns from the den."
  expect lines_after(edit state, "x") == ["Den, in sight.", "You're here."]
  expect lines_after(edit state, "n") == ["Berry patch, seen on day 15 last year: 7 meals.", way]
  expect lines_after(edit state, "\t") == ["Never seen.", way]
  expect lines_after(edit state, "n") == ["Den, seen on day 1.", "You're here."]
  _ = press(edit state, "c.ezx")
  expect state.family.summer.turn == 0 and state.cursor is none
}

test "in valley 4, she knows no way to a rock or a blank cell" {
  var state = App.new(4)
  for keys in ["xss", "s", "g"] {
    expect lines_after(edit state, keys) == ["Rock, in sight.", "You know no way there."]
    expect state.cursor == grid.shifted(state.family.summer.land.den, 0, 2)
    expect state.family.summer.turn == 0 and state.goal is none
  }

  expect lines_after(edit state, "wwwwww") == ["Never seen.", "You know no way there."]
}

test "in valley 4, looking says from the very turn that she'd be too late to get home" {
  (walk, waits, look, line) = each(
    ("", 240, "xn", "15 turns away. You'd arrive on day 86, 15 turns from the den."),
    ("", 241, "xn", "15 turns away. You'd arrive on day 86, too late for the 15 turns home."),
    ("wdddwwwddwwddd", 240, "x", "You're here, 15 turns from the den."),
    ("wdddwwwddwwddd", 241, "x", "You're here, too late for the 15 turns home."),
  )
  var state = App.new(4)
  expect lines_after(edit state, walk + ".".repeat(waits) + look)[1] == line
}

test "the cursor is a whole cell in reverse, and hides no symbol" {
  state = App { ..app_in(["D%CT.."]), is_showing_cubs_map: each(false, true) }
  cursor = Spot(each(0..6))
  looking = App { ..state, cursor }
  expect spots_styled(state, style => style.reverse) == []
  expect spots_styled(looking, style => style.reverse) == [cursor, cursor]
  expect map_text(looking) == map_text(state)
}

test "in valley 4, the way to the berries is underlined on both maps, and hides no symbol" {
  state = App { ..App.new(4), is_showing_cubs_map: each(false, true) }
  var cursor = state.family.summer.land.den, way = List<Int>()
  for key in "wdddwwwddwwddd".chars {
    cursor += if key == 'w' { -40 } else { 1 }
    way += [cursor, cursor]
  }

  looking = App { ..state, cursor }
  expect spots_styled(state, style => style.underline) == []
  expect spots_styled(looking, style => style.underline)
    == way.filter(spot => spot != cursor).sorted()
  expect spots_styled(looking, style => style.reverse) == [cursor, cursor]
  expect map_text(looking) == map_text(state)
}

test "in valley 4, the daughter's way is marked whole, over fallen trees that she hasn't seen" {
  var state = App.new(4)
  _ = press(edit state, valley_4_until_bedtime + "z\r")
  _ = press(edit state, "xn")
  styles = map_styles(state)
  marked = grid.spots_where(spot => styles[2 * spot].underline)

  summer = state.family.summer
  cursor = state.cursor else panic("she's looking")
  way = onlooker.quickest_way(onlooker.known_cells(summer), summer.mother.spot, cursor) else []
  expect marked.size == 19 and marked == way.filter(spot => spot != cursor).sorted()
  expect marked.count(spot => summer.land.cells[spot].has_trunk()) == 4
}

test "looking tells nothing of a part of the valley that no bear has seen" {
  unseen = each("Y%f", "H..C", "X~=T")
  is_showing_cubs_map = each(false, true)
  var empty = App { ..app_in(["DTT"]), is_showing_cubs_map }
  var full = App { ..app_in(["DTT{unseen}"]), is_showing_cubs_map }
  for cursor in 0..8 {
    expect screen_of(App { ..empty, cursor }) == screen_of(App { ..full, cursor })
    empty.jump_cursor(cursor)
    full.jump_cursor(cursor)
    expect empty.cursor == full.cursor
  }
}

test "looking and f show the same, whatever storms, fences and failed crops neither bear has seen" (
  seed: u32,
) {
  var rng = random.new(seed)
  land = landscape.generate(edit rng)
  looks = rng.below(120)
  map = patchy_map(land, looks, edit rng)

  var changed = copy land
  for spot in land.sites() {
    if rng.chance(0.5) { set_fate(edit changed, spot, :staked) }
  }

  for _ in 0..4 { winter.pass(edit changed, edit rng) }
  for spot in grid.around(land.den, 4) { changed.cells[spot] = land.cells[spot] }

  var a = app_of(waking_in(land, map)), b = app_of(waking_in(changed, map))
  for _ in 0..20 {
    keys = rng.choice(["f", "f", "f", "n", "x", "\t", "www", "aaa", "sss", "ddd"]) else ""
    look = if a.cursor is none and keys != "f" { "x{keys}" } else { "{keys}" }
    expect frame_after(edit a, look).runs() == frame_after(edit b, look).runs()
  }
}
