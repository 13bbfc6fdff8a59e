// Presses keys for tests, and reads back the screen. A Session runs the view with no terminal.
import extra/term_ui as ui
import extra/tui { Frame }
import ./app { App }
import ./screens
import ./sketch { expect_same_summer }
import ./view

// She has eaten one berry patch bare, and stands on another.
pub const valley_4_until_day_20 = "wwawwwwawddsdddddddd..ceeeeeeecwwaawwaaa"

// She's back in the den on day 42, fat enough to sleep.
pub const valley_4_until_bedtime =
  valley_4_until_day_20 + "eeeeeecesaaaaaaeeeeeceedddddddwcdddwwdeceeeeeaassssssassaasssaaas"

fn render(edit session: ui.Session, edit state: App, keys: Str) -> Frame {
  session.send_keys(keys)
  session.render((edit provider) => with ui.View = edit provider { view.show(edit state) })
}

pub fn frame_after(edit state: App, keys: Str, size: (Int, Int) = (80, 24)) -> Frame {
  var session = ui.Session.new(size)
  render(edit session, edit state, keys)
}

pub fn has_quit_after(edit state: App, keys: Str) -> Bool {
  var session = ui.Session.new((80, 24))
  _ = render(edit session, edit state, keys)
  session.has_quit()
}

// Returns the text on the screen after these keys are typed.
pub fn press(edit state: App, keys: Str, size: (Int, Int) = (80, 24)) -> Text {
  frame_after(edit state, keys, size).text()
}

// The message and the hint, or the two lines that replace them, after these keys.
pub fn lines_after(edit state: App, keys: Str) -> List<Text> {
  press(edit state, keys).lines()[21..23].map(line => copy line)
}

// Returns the screen after `keys`, which have to leave the game as `by_hand` would.
pub fn travel(edit state: App, keys: Str, by_hand: Str) -> Text {
  var walker = App { ..state, cursor: none }
  _ = press(edit walker, by_hand)
  screen = press(edit state, keys)
  expect_same_summer(state.family.summer, walker.family.summer)
  screen
}

pub fn map_in(screen: Str) -> Text {
  screen.lines()[screens.map_top..screens.below_map].join("\n")
}
