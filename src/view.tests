// A Session runs the view with no terminal.

// Returns the text on the screen after these keys are typed.
fn press(edit state: App, keys: Str, size: (Int, Int) = (80, 24)) -> Text {
  var session = ui.Session.new(size)
  session.send_keys(keys)
  session.render((edit provider) => with ui.View = edit provider { show(edit state) }).text()
}

test "the arrows, wasd and hjkl all walk" {
  (keys, direction) = each(
    (["\x1b[A", "w", "k"], grid.Direction.north),
    (["\x1b[C", "d", "l"], grid.Direction.east),
    (["\x1b[B", "s", "j"], grid.Direction.south),
    (["\x1b[D", "a", "h"], grid.Direction.west),
  )
  var state = App.new(1)
  _ = press(edit state, keys[each(0..3)])
  expect state.summer.mother == grid.neighbor(state.summer.land.den, direction)
}

test "three turns make a day" {
  var state = App.new(1)
  expect press(edit state, "..").contains("Day 1/90")
  expect press(edit state, ".").contains("Day 2/90")
}

test "a small window asks for more room" {
  var state = App.new(1)
  expect press(edit state, "", each((79, 24), (80, 23))).contains("Enlarge the window")
}
