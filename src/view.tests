// Which keys each page takes. What a key then does is tested with its own rule.
import ./grid
import ./keyboard { has_quit_after, map_in, press }
import ./sketch { app_in }

test "the arrows, wasd and hjkl all walk" {
  (keys, direction) = each(
    (["\x1b[A", "w", "k"], grid.Direction.north),
    (["\x1b[C", "d", "l"], grid.Direction.east),
    (["\x1b[B", "s", "j"], grid.Direction.south),
    (["\x1b[D", "a", "h"], grid.Direction.west),
  )
  var state = App.new(1)
  _ = press(edit state, keys[each(0..3)])
  expect state.family.summer.mother.spot == grid.neighbor(state.family.summer.land.den, direction)
}

test "Tab switches between the two maps, and takes no time" {
  var state = app_in(["D..Y"])
  expect not map_in(press(edit state, "\t")).contains("Y")
  expect map_in(press(edit state, "\t")).contains("Y") and state.family.summer.turn == 0
}

test "no key but Enter leaves the winter" {
  var state = app_in(["D."], fat: 80)
  winter = press(edit state, "z")
  expect press(edit state, "wasdhjkl ec.\tmzyxnfg\x1b[A") == winter and state.cursor is none
}

test "? shows the help, and the key that closes it does nothing else" {
  var state = App.new(1)
  expect press(edit state, "?").contains("HH farm beehive, 8 kg")
  expect press(edit state, "d").contains("Day 1/90") and state.family.summer.turn == 0
}

test "q asks before it quits" {
  (keys, quits) = each(("q", false), ("qq", false), ("qny", false), ("qy", true), ("?qy", true))
  var state = App.new(1)
  expect has_quit_after(edit state, keys) == quits
}

test "? and q work on every page, and q doesn't ask once the family has died out" {
  (fat, keys, asks) =
    each((80, "", true), (80, "x", true), (80, "z", true), (0, "c".repeat(270), false))
  var state = app_in(["D."], fat)
  page = press(edit state, keys)
  expect press(edit state, "?").contains("Press a key to play.") and press(edit state, "\r") == page
  expect has_quit_after(edit state, "q") == not asks
  expect has_quit_after(edit state, "y") == asks
}

test "a small window asks for more room" {
  var state = App.new(1)
  expect press(edit state, "", each((79, 24), (80, 23))).contains("Enlarge the window")
}

test "no days go by while the window is too small to show them" {
  var state = App.new(1)
  _ = press(edit state, ".".repeat(30), (70, 20))
  expect state.family.summer.day() == 1
}

test "no key changes anything on a page that can't be shown" {
  (fat, keys_before) = each((80, ""), (80, "?"), (80, "q"), (80, "z"), (0, "c".repeat(270)))
  var state = app_in(["D.", ".."], fat)
  page = press(edit state, keys_before)
  turn = state.family.summer.turn
  size = each((79, 24), (80, 23), (1, 1))
  for byte in 9..127 {
    _ = press(edit state, "{Char(u8(byte))}", size)
    expect press(edit state, "") == page and state.family.summer.turn == turn
  }
}
