import ./sketch { family_in }

// The characters and the colors.
fn screen_of(state: App) -> List<List<tui.Run>> {
  var frame = Frame.new((columns, rows))
  draw(edit frame, state)
  frame.runs()
}

test "nothing on the screen depends on a part of the valley that no bear has seen" {
  unseen = each("Y%f", "H..C", "X~=T")
  var empty = App { seed: 1, family: family_in(["D.^^..."], fat: 80) }
  var full = App { seed: 1, family: family_in(["D.^^...{unseen}"], fat: 80) }
  while not empty.family.summer.is_over() {
    for is_showing_cubs_map in [false, true] {
      expect screen_of(App { ..empty, is_showing_cubs_map })
        == screen_of(App { ..full, is_showing_cubs_map })
    }

    for _ in 0..30 {
      empty.act(:wait)
      full.act(:wait)
    }
  }

  expect screen_of(empty) == screen_of(full)
  empty.leave_winter()
  full.leave_winter()
  expect screen_of(empty) == screen_of(full)
}

test "from day 78, a bear who's out is warned of the snow, wherever she is and whatever she does" {
  place = each(".", "T", "~", "C", "Y", "%", "f", "H", "G", "P")
  var state = App { seed: 1, family: family_in(["D{place}"], fat: each(0, 80)) }
  state.act(:walk(:east))
  while state.family.summer.day() < 77 { state.act(:wait) }
  while not state.family.summer.is_over() {
    state.act(:eat)
    var frame = Frame.new((columns, rows))
    draw(edit frame, state)
    screen = frame.text()
    expect screen.contains("you'll need 20 kg more.") == (state.family.summer.day() >= 78)
    expect screen.contains(state.message) and screen.contains(words.hint(state.family))
    state.act(:wait)
  }
}
