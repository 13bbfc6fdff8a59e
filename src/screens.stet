// What the screen shows.
import extra/tui { Frame, Style }
import ./app { App }
import ./calendar { summer_days }
import ./captions
import ./family { Family }
import ./grid { Spot }
import ./help
import ./map_view { Marks }
import ./site { Food }
import ./snow
import ./summer { Summer }
import ./tiles
import ./words

pub const columns = 2 * grid.width
pub const rows = 24
pub const map_top = 2
pub const below_map = map_top + grid.height

// The lines above and below the map have three parts.
const second_column = 26
const third_column = 50
const bar_width = 8

const plain = Style {}
const strong = Style { bold: true }
const faint = Style { dim: true }
const good = Style { color: :green, bold: true }
const warning = Style { color: :yellow, bold: true }

pub fn draw(edit frame: Frame, state: App) {
  var page = Frame.new((columns, rows))
  if state.prompt == :help {
    help.draw(edit page)
    draw_keys(edit page, "Press a key to play. ? brings this page back.")
  } else {
    match state.page() {
      :summer | :looking(_) => draw_summer(edit page, state)
      :winter => draw_winter(edit page, state.family)
      :ending => draw_ending(edit page, state)
    }
  }

  if state.prompt == :confirm_quit {
    page.put(
      0,
      rows - 1,
      "Quit, and lose this family? y quits, any other key goes on.".pad_end(columns),
      warning,
    )
  }

  frame.put_frame((frame.columns - columns) / 2, (frame.rows - rows) / 2, page)
}

fn draw_summer(edit page: Frame, state: App) {
  summer = state.family.summer
  year = state.family.year()
  page.put(0, 0, "{words.name(year)}, year {year}", strong)
  page.put(15, 0, "Day {summer.day()}/{summer_days}", strong)
  draw_fat(edit page, state.family)
  page.put(third_column, 0, "Knows: {words.skills(summer.mother.skills)}", plain)
  for index, food in Food.all {
    style = if food.is_in_season(summer.day()) { strong } else { faint }
    page.put(
      [0, second_column, third_column][index],
      1,
      "{food.name} {words.season(food, summer.day())}",
      style,
    )
  }

  page.put_frame(
    0,
    map_top,
    if state.is_showing_cubs_map {
      map_view.cubs_map(summer, marks_for(state))
    } else {
      map_view.mothers_map(summer, marks_for(state))
    },
  )
  draw_cub_status(edit page, summer, state.is_showing_cubs_map)
  if state.cursor is some(cursor) {
    draw_captions(edit page, summer, cursor, state.is_showing_cubs_map)
  } else {
    page.put(0, below_map + 1, state.message, strong)
    page.put(0, below_map + 2, words.hint(state.family), plain)
  }

  if snow.is_warning_due(summer) {
    page.put(0, rows - 1, words.snow_warning, warning)
  } else if state.cursor is none {
    draw_keys(
      edit page,
      "arrows walk  space eat  c call  . wait  x look  g go  tab maps  ? help  q quit",
    )
  } else {
    draw_keys(
      edit page,
      "arrows move  f meal  n next place  g go there  tab maps  x done  ? help  q quit",
    )
  }
}

fn marks_for(state: App) -> Marks {
  var marks = Marks()
  cursor = state.cursor else return marks
  if state.family.summer.mother.way_to(cursor) is some(way) {
    for step in way.steps { marks[step.to] = tiles.way_mark }
  }

  marks[cursor] = tiles.cursor_mark
  marks
}

// The cursor and the way are marked alike, whatever is really in the valley.
pub proof fn marks_give_nothing_away(a: App, b: App) {
  require a.cursor == b.cursor, a.family.summer.mother.spot == b.family.summer.mother.spot
  require a.family.summer.mother.seen == b.family.summer.mother.seen
  require a.family.summer.mother.inherited == b.family.summer.mother.inherited

  claim marks_for(a) == marks_for(b)
}

fn draw_captions(edit page: Frame, summer: Summer, cursor: Spot, is_cubs_map: Bool) {
  cell = if is_cubs_map {
    captions.cubs_cell(summer, cursor)
  } else {
    captions.mothers_cell(summer, cursor)
  }

  page.put(0, below_map + 1, cell, strong)
  page.put(0, below_map + 2, captions.way_there(summer, cursor), plain)
}

fn draw_fat(edit page: Frame, family: Family) {
  fat = family.summer.mother.fat
  goal = family.fat_for_den()
  filled = bar_width * min(fat, goal) / goal
  style = if fat >= goal { good } else { warning }
  page.put(second_column, 0, "█".repeat(filled) + "░".repeat(bar_width - filled), style)
  page.append(" {fat}/{goal} kg", style)
}

fn draw_cub_status(edit page: Frame, summer: Summer, is_showing_her_map: Bool) {
  young = summer.cub
  is_watching = young.is_watching(summer.land, summer.mother.spot)
  status = words.cub_status(young.attention(summer.mother.spot), is_watching)
  page.put(0, below_map, status, if is_watching { good } else { warning })

  title = if is_showing_her_map { "Showing her map" } else { "Her map" }
  page.put(second_column, below_map, "{title}: {young.map.percent_known()}%", Style {
    reverse: is_showing_her_map,
  })

  page.put(third_column, below_map, "Learned: {words.skills(young.skills)}", plain)
}

fn draw_winter(edit page: Frame, family: Family) {
  life = family.life()
  daughter = words.name(family.year() + 1)
  page.put(0, 0, words.snowfall(family), strong)
  page.put(0, 1, "This is what the cub saw. Next summer it's all the map she has.", plain)
  page.put_frame(0, map_top, map_view.cubs_map(family.summer))
  page.put(0, below_map, "{daughter} has seen {life.percent_shown}% of the valley.", plain)
  page.put(0, below_map + 1, "She learned: {words.skills(life.taught)}", plain)
  lost = family.summer.mother.skills.difference(life.taught)
  if not lost.is_empty() {
    page.put(0, below_map + 2, "Never shown, and so lost: {words.skills(lost)}", warning)
  }

  draw_keys(edit page, "enter wake as {daughter}  q quit")
}

fn draw_ending(edit page: Frame, state: App) {
  family = state.family
  page.put(0, 1, words.snowfall(family), warning)
  page.put(
    0,
    2,
    "The family lasted {family.year().with_noun("summer", "summers")} in valley {state.seed}.",
    plain,
  )
  page.put(0, 4, "Year  Mother      Fat  Shown  Taught", faint)
  lives = family.ancestors + [family.life()]
  latest = lives.last_items(rows - 7)
  for index, life in latest {
    year = lives.size - latest.size + index + 1
    page.put(0, 5 + index, words.life_story(year, life), plain)
  }

  draw_keys(edit page, "enter new valley  q quit")
}

fn draw_keys(edit page: Frame, keys: Str) { page.put(0, rows - 1, keys, faint) }
