// What each key does.
import extra/term_ui as ui
import extra/tui { Key }
import ./app { App }
import ./grid { Spot }
import ./meals
import ./screens
import ./summer { Action }

table action_for(key: Key) -> Action? {
  :up or :char('w') or :char('k')    => :walk(:north)
  :right or :char('d') or :char('l') => :walk(:east)
  :down or :char('s') or :char('j')  => :walk(:south)
  :left or :char('a') or :char('h')  => :walk(:west)
  :char(' ') or :char('e')           => :eat
  :char('c')                         => :call
  :char('.')                         => :wait
  else                               => none
}

// This runs several times for each key, so the state changes only inside the handler.
pub fn show(edit state: App) {
  ui.with_size((columns, rows) => {
    if columns < screens.columns or rows < screens.rows {
      return ui.text("Enlarge the window to {screens.columns} by {screens.rows}. Ctrl-C quits.")
    }

    ui.on_event(event => {
      :key(key, :plain) = event else return false
      handle_key(edit state, key)
      true
    })

    ui.canvas((edit frame) => screens.draw(edit frame, state))
  })
}

fn handle_key(edit state: App, key: Key) {
  // Starting to look changes nothing in the game, and nor does any key but g while looking.
  claim if key is :char('x') | :char('f')
      or (old state.cursor is not none
        and key is not :char('g')
        and not (old state).family.summer.is_over()) {
    identical(state.family, old state.family) and state.goal == old state.goal
  }

  match state.prompt.take() {
    some(:confirm_quit) => if key is :char('y') { ui.quit() }
    some(:help) => if key is :char('q') { state.prompt = :confirm_quit }
    none => play(edit state, key)
  }
}

fn play(edit state: App, key: Key) {
  follows_no_meal = replace(edit state.has_just_found_no_meal, false)
  if key is :char('q') and state.family.has_died_out() {
    ui.quit()
  } else if key is :char('q') {
    // It's beside the keys for walking, and there's no saved game to go back to.
    state.prompt = :confirm_quit
  } else if key is :char('?') {
    state.prompt = :help
  } else if state.family.summer.is_over() {
    // Only Enter leaves the winter, so that a key that's held down doesn't skip it.
    if key is :enter { state.leave_winter() }
  } else if key is :tab | :char('m') {
    state.is_showing_cubs_map = not state.is_showing_cubs_map
  } else if key is :char('f') {
    state.find_meal()
  } else if state.cursor is some(cursor) {
    look(edit state, cursor, key)
  } else if action_for(key) is some(action) {
    state.act(action)
  } else if key is :char('z') {
    state.sleep()
  } else if key is :char('x') {
    state.cursor = state.family.summer.mother.spot
  } else if key is :char('g') and not follows_no_meal {
    state.go_on()
  }
}

fn look(edit state: App, cursor: Spot, key: Key) {
  match key {
    :char('x') | :escape => state.cursor = none
    :char('n') => state.jump_cursor(cursor)
    :char('g') => state.set_out(cursor)
    else => if action_for(key) is some(:walk(direction)) { state.move_cursor(cursor, direction) }
  }
}

// Only for the proof. Whatever came before, `fg` leaves the game and her goal as they were, with
// the message that `f` gave, unless `f` offered a meal.
pub fn fg_needs_a_meal(take state: App) -> ProofOnly<Bool> {
  require state.prompt is none
  claim result

  meal = meals.next_site(state.family.summer, state.cursor)
  spec start = state
  handle_key(edit state, :char('f'))
  spec after_f = state
  handle_key(edit state, :char('g'))
  proof_only(
    meal is not none
      or (identical(state.family, start.family)
        and state.goal == start.goal
        and state.message == after_f.message)
  )
}
