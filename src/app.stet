// The state of the interface, and what the player can do to it.
import ./family { Family }
import ./grid { Direction, Spot, Step }
import ./journey
import ./meals
import ./memory { Memory }
import ./routes { Way }
import ./summer { Action }
import ./words

// What the player has just been told or asked. It lasts for one key, and changes what that key
// does.
pub type Prompt =
  | help
  | confirm_quit
  | no_meal  // `f` had nothing to offer, and the message says why.

// What the screen shows behind any prompt. Each page has its own keys.
pub type Page = summer | looking(cursor: Spot) | winter | ending

pub data App {
  seed: u32,
  family: Family,
  message: Text = "",
  is_showing_cubs_map: Bool = false,
  prompt: Prompt? = none,
  cursor: Spot? = none,  // There's one only while the player is looking.
  goal: Spot? = none,
}

pub fn App.new(seed: u32) -> App {
  App { seed, family: Family.new(seed), message: words.first_morning }
}

pub fn App.page(self) -> Page {
  if @family.summer.is_over() {
    if @family.has_died_out() { :ending } else { :winter }
  } else if @cursor is some(cursor) {
    :looking(cursor)
  } else {
    :summer
  }
}

pub fn App.act(edit self, action: Action) {
  mood_before = @family.summer.cub.mood
  @message = words.outcome(@family.summer.act(action)) catch refusal { words.refusal(refusal) }
  if @message.is_empty() and @family.summer.cub.has_just_run_off(mood_before) {
    @message = words.cub_runs_off(@family.summer.turn)
  }

  if @goal == @family.summer.mother.spot { @goal = none }
}

pub fn App.switch_maps(edit self) { @is_showing_cubs_map = not @is_showing_cubs_map }

pub fn App.move_cursor(edit self, from: Spot, direction: Direction) {
  if grid.neighbor(from, direction) is some(next) { @cursor = next }
}

spec fn App.shows_place(self, spot: Spot) -> Bool {
  summer = @family.summer
  mothers = summer.mother.seen.memories[spot] else summer.mother.inherited.memories[spot]
  shown = if @is_showing_cubs_map { summer.cub.map.memories[spot] } else { mothers }
  shown is some(seen) and (seen.cell.site is not none or seen.cell.ground is :den)
}

// In reading order, and wrapping round.
spec fn cells_between(from: Spot, to: Spot) -> Int {
  to - from - 1 + if to > from { 0 } else { grid.cell_count }
}

// Goes to the next feeding site or den on the showing map, in reading order.
pub fn App.jump_cursor(edit self, from: Spot) {
  claim @cursor is some(to) and @shows_place(to) and every spot: Spot {
    if @shows_place(spot) { cells_between(from, to) <= cells_between(from, spot) }
  }

  places = grid.spots_where(spot => @shown_memory(spot)?.cell.is_food_or_home() == true)
  @cursor = places.first_where(spot => spot > from)
    else places.first()
    else panic("the den is on both maps")
}

fn App.shown_memory(self, spot: Spot) -> Memory? {
  summer = @family.summer
  if @is_showing_cubs_map { summer.cub.map.memories[spot] } else { summer.mother.memory_of(spot) }
}

// Starts looking, or goes on. With no site to offer, it ends any looking.
pub fn App.find_meal(edit self) {
  @cursor = meals.next_site(@family.summer, @cursor)
  if @cursor is not none { return }
  @prompt = :no_meal
  @message = if meals.sites_out_of_reach(@family.summer).is_empty() {
    words.no_meal
  } else {
    words.no_way_to_food
  }
}

// On her own cell, or with no way there, the player just goes on looking.
pub fn App.set_out(edit self, goal: Spot) {
  way = @family.summer.mother.way_to(goal) else return
  if way.steps.is_empty() { return }
  @goal = goal
  @cursor = none
  @travel(way, goal)
}

pub fn App.go_on(edit self) {
  goal = @goal else {
    @message = words.no_goal
    return
  }

  if @family.summer.mother.way_to(goal) is some(way) {
    @travel(way, goal)
  } else {
    @message = words.no_way
  }
}

// The game never calls this. It serves only the claim on `travel`, whose `by_hand` is a spec
// function, and so can't itself make a call that edits.
fn after_walking_key(take state: App, direction: Direction) -> App {
  state.act(:walk(direction))
  state
}

// The player has pressed a key for each of the first `count` steps.
spec fn by_hand(start: App, steps: [Step], count: Int) -> App {
  if count <= 0 or count > steps.size { return start }
  after_walking_key(by_hand(start, steps, count - 1), steps[count - 1].direction)
}

fn App.travel(edit self, way: Way, goal: Spot) {
  // Wherever she stops, the game is exactly as the same steps by hand would have left it.
  claim any count in 0..=way.steps.size {
    identical(@family, by_hand(old self, way.steps, count).family)
  }

  for index, step in way.steps {
    invariant identical(self, by_hand(old self, way.steps, index))

    before = copy @family.summer
    @act(:walk(step.direction))
    if @family.summer.is_over() { return }
    if journey.reason_to_stop(before, @family.summer, way.steps[index + 1..], goal)
        is some(reason) {
      @message = words.stop(reason, @family.summer.turn)
      return
    }
  }
}

// Sleeps out the summer. It's refused when that would be fatal, since it can't be undone.
pub fn App.sleep(edit self) {
  require not @family.summer.is_over()
  claim identical(@family.summer.cub, old @family.summer.cub)
  claim if (old @family).summer.is_in_den() and (old @family).is_fat_enough() {
    @family.summer.is_over()
  } else {
    identical(@family, old @family)
  }

  // Sleeping is never the end of the family.
  claim not @family.has_died_out()

  if not (@family.summer.is_in_den() and @family.is_fat_enough()) {
    @message = words.cant_sleep(@family.fat_for_den())
    return
  }

  @family.summer.sleep()
}

pub fn App.start_next_valley(edit self) { self = App.new(@seed +% 1) }

pub fn App.leave_winter(edit self) {
  has_new_fences = @family.summer.land.cells.any(cell => cell.site?.protection == :staked)
  @family.next_generation()
  @message = words.waking(@family.year(), has_new_fences)
  @is_showing_cubs_map = false
  @goal = none
}
