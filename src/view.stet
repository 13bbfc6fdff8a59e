// What each key does.
import extra/term_ui as ui
import extra/tui { Key }
import ./app { App }
import ./grid { Spot }
import ./meals
import ./screens
import ./summer { Action }

table action_for(key: Key) -> Action? {
  :up or :char('w') or :char('k')    => :walk(:north)
  :right or :char('d') or :char('l') => :walk(:east)
  :down or :char('s') or :char('j')  => :walk(:south)
  :left or :char('a') or :char('h')  => :walk(:west)
  :char(' ') or :char('e')           => :eat
  :char('c')                         => :call
  :char('.')                         => :wait
  else                               => none
}

// This runs several times for each key, so the state changes only inside the handler.
pub fn show(edit state: App) {
  ui.with_size((columns, rows) => {
    if columns < screens.columns or rows < screens.rows {
      return ui.text("Enlarge the window to {screens.columns} by {screens.rows}. Ctrl-C quits.")
    }

    ui.on_event(event => {
      :key(key, :plain) = event else return false
      handle_key(edit state, key)
      true
    })

    ui.canvas((edit frame) => screens.draw(edit frame, state))
  })
}

fn handle_key(edit state: App, key: Key) {
  // Starting to look changes nothing in the game, and nor does any key but g while looking.
  claim if key is :char('x') | :char('f')
      or (old state.cursor is not none
        and key is not :char('g')
        and not (old state).family.summer.is_over()) {
    identical(state.family, old state.family) and state.goal == old state.goal
  }

  match state.prompt.take() {
    some(:confirm_quit) => if key is :char('y') { ui.quit() }
    some(:help) => if key is :char('q') { state.prompt = :confirm_quit }
    // `fg` is for going to a meal, so its `g` mustn't take her on to an older goal.
    some(:no_meal) => if key is not :char('g') { handle_page_key(edit state, key) }
    none => handle_page_key(edit state, key)
  }
}

// Each page lists all of its keys. A key is in a list just once, so their order doesn't matter.
fn handle_page_key(edit state: App, key: Key) {
  match state.page() {
    :summer => handle_summer_key(edit state, key)
    :looking(cursor) => handle_looking_key(edit state, cursor, key)
    :winter => handle_winter_key(edit state, key)
    :ending => handle_ending_key(edit state, key)
  }
}

fn handle_summer_key(edit state: App, key: Key) {
  match key {
    :char('x') => state.cursor = state.family.summer.mother.spot
    :char('f') => state.find_meal()
    :char('g') => state.go_on()
    :char('z') => state.sleep()
    :tab | :char('m') => state.switch_maps()
    :char('?') => state.prompt = :help
    // It's beside the keys for walking, and there's no saved game to go back to.
    :char('q') => state.prompt = :confirm_quit
    else => if action_for(key) is some(action) { state.act(action) }
  }
}

fn handle_looking_key(edit state: App, cursor: Spot, key: Key) {
  match key {
    :char('x') | :escape => state.cursor = none
    :char('n') => state.jump_cursor(cursor)
    :char('f') => state.find_meal()
    :char('g') => state.set_out(cursor)
    :tab | :char('m') => state.switch_maps()
    :char('?') => state.prompt = :help
    :char('q') => state.prompt = :confirm_quit
    else => if action_for(key) is some(:walk(direction)) { state.move_cursor(cursor, direction) }
  }
}

// Only Enter leaves the winter, so that a key that's held down doesn't skip it.
fn handle_winter_key(edit state: App, key: Key) {
  match key {
    :enter => state.leave_winter()
    :char('?') => state.prompt = :help
    :char('q') => state.prompt = :confirm_quit
    else => {}
  }
}

fn handle_ending_key(edit state: App, key: Key) {
  match key {
    :enter => state.start_next_valley()
    :char('?') => state.prompt = :help
    :char('q') => ui.quit()  // There's no family left to lose.
    else => {}
  }
}

// Whatever came before, `fg` leaves the game and her goal as they were, with the message that `f`
// gave, unless `f` offered a meal. An `f` that closes the help or cancels a quit doesn't count.
//
// The game never calls this. It isn't a `proof fn` like the others because the rule is about two
// calls that edit the state, and a claim can't make those. So it's an ordinary function that
// presses both keys and returns whether the rule held, and its claim is that it always does.
pub fn fg_needs_a_meal(take state: App) -> ProofOnly<Bool> {
  require state.prompt is not some(:help | :confirm_quit)
  claim result

  meal = meals.next_site(state.family.summer, state.cursor)
  spec start = state
  handle_key(edit state, :char('f'))
  spec after_f = state
  handle_key(edit state, :char('g'))
  proof_only(
    meal is not none
      or (identical(state.family, start.family)
        and state.goal == start.goal
        and state.message == after_f.message)
  )
}
