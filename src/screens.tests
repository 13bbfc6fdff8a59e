import ./sketch { app_in }

// The characters and the colors.
fn screen_of(state: App) -> List<List<tui.Run>> {
  var frame = Frame.new((columns, rows))
  draw(edit frame, state)
  frame.runs()
}

test "nothing on the screen depends on a part of the valley that no bear has seen" {
  unseen = each("Y%f", "H..C", "X~=T")
  var empty = app_in(["D.^^..."], fat: 80)
  var full = app_in(["D.^^...{unseen}"], fat: 80)
  while not empty.family.summer.is_over() {
    for is_showing_cubs_map in [false, true] {
      expect screen_of(App { ..empty, is_showing_cubs_map })
        == screen_of(App { ..full, is_showing_cubs_map })
    }

    for _ in 0..30 {
      empty.act(:wait)
      full.act(:wait)
    }
  }

  expect screen_of(empty) == screen_of(full)
  empty.leave_winter()
  full.leave_winter()
  expect screen_of(empty) == screen_of(full)
}

test "from day 78, a bear who's out is warned of the snow, wherever she is and whatever she does" {
  place = each(".", "T", "~", "C", "Y", "%", "f", "H", "G", "P")
  var state = app_in(["D{place}"], fat: each(0, 80))
  state.act(:walk(:east))
  while state.family.summer.day() < 77 { state.act(:wait) }
  while not state.family.summer.is_over() {
    state.act(:eat)
    var frame = Frame.new((columns, rows))
    draw(edit frame, state)
    screen = frame.text()
    expect screen.contains("you'll need 20 kg more.") == (state.family.summer.day() >= 78)
    expect screen.contains(state.message) and screen.contains(words.hint(state.family))
    state.act(:wait)
  }
}

// The spot of each character on the map that has this style. A whole cell is listed twice.
fn spots_styled(state: App, is_wanted: fn(Style) -> Bool) -> List<Int> {
  styles = screen_of(state)[map_top..below_map]
    .flat_map(row => row.flat_map(run => List.filled(run.text.char_count(), run.style)))
  List.filled_by(styles.size, at => at).filter(at => is_wanted(styles[at])).map(at => at / 2)
}

fn map_text(state: App) -> List<Text> {
  screen_of(state)[map_top..below_map].map(row => row.map(run => copy run.text).join(""))
}

test "the cursor is a whole cell in reverse, and hides no symbol" {
  state = App { ..app_in(["D%CT.."]), is_showing_cubs_map: each(false, true) }
  cursor = Spot(each(0..6))
  looking = App { ..state, cursor }
  expect spots_styled(state, style => style.reverse) == []
  expect spots_styled(looking, style => style.reverse) == [cursor, cursor]
  expect map_text(looking) == map_text(state)
}

test "in valley 4, the way to the berries is underlined on both maps, and hides no symbol" {
  state = App { ..App.new(4), is_showing_cubs_map: each(false, true) }
  var cursor = state.family.summer.land.den, way = List<Int>()
  for key in "wdddwwwddwwddd".chars {
    cursor += if key == 'w' { -40 } else { 1 }
    way += [cursor, cursor]
  }

  looking = App { ..state, cursor }
  expect spots_styled(state, style => style.underline) == []
  expect spots_styled(looking, style => style.underline)
    == way.filter(spot => spot != cursor).sorted()
  expect spots_styled(looking, style => style.reverse) == [cursor, cursor]
  expect map_text(looking) == map_text(state)
}

test "looking tells nothing of a part of the valley that no bear has seen" {
  unseen = each("Y%f", "H..C", "X~=T")
  is_showing_cubs_map = each(false, true)
  var empty = App { ..app_in(["DTT"]), is_showing_cubs_map }
  var full = App { ..app_in(["DTT{unseen}"]), is_showing_cubs_map }
  for cursor in 0..8 {
    expect screen_of(App { ..empty, cursor }) == screen_of(App { ..full, cursor })
    empty.jump_cursor(cursor)
    full.jump_cursor(cursor)
    expect empty.cursor == full.cursor
  }
}
