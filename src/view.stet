// What the screen shows, and what each key does.
import extra/term_ui as ui
import extra/tui { Frame, Key, Style }
import ./app { App }
import ./calendar { summer_days }
import ./grid { Spot, cell_count }
import ./site { Food }
import ./summer { Action, Summer }
import ./tiles { Tile }
import ./words

const columns = 2 * grid.width
const rows = 24
const map_top = 2
const cub_row = map_top + grid.height
const message_top = cub_row + 1

table action_for(key: Key) -> Action? {
  :up or :char('w') or :char('k')    => :walk(:north)
  :right or :char('d') or :char('l') => :walk(:east)
  :down or :char('s') or :char('j')  => :walk(:south)
  :left or :char('a') or :char('h')  => :walk(:west)
  :char(' ') or :char('e')           => :eat
  :char('c')                         => :call
  :char('.')                         => :wait
  else                               => none
}

// This runs several times for each key, so the state changes only inside a handler.
pub fn show(edit state: App) {
  if ui.is_pressed(:char('q')) { ui.quit() }
  if ui.is_pressed(:tab) or ui.is_pressed(:char('m')) {
    state.is_showing_cubs_map = not state.is_showing_cubs_map
  }

  ui.on_event(event => {
    :key(key, :plain) = event else return false
    state.act(action_for(key) else return false)
    true
  })

  ui.canvas((edit frame) => draw_centered(edit frame, state))
}

fn draw_centered(edit frame: Frame, state: App) {
  if frame.columns < columns or frame.rows < rows {
    return frame.put(0, 0, "Enlarge the window to {columns} by {rows}.", Style {})
  }

  var page = Frame.new((columns, rows))
  draw_header(edit page, state.family.summer)
  draw_map(edit page, state.family.summer, state.is_showing_cubs_map)
  draw_cub_status(edit page, state.family.summer, state.is_showing_cubs_map)
  page.put(0, message_top, state.message, Style {})
  if state.family.summer.land.cells[state.family.summer.mother.spot].site is some(place) {
    page.put(0, message_top + 1, words.site_underfoot(place, state.family.summer.day()), Style {})
  }

  page.put(0, rows - 1, "arrows walk  space eat  c call  tab cub's map  . wait  q quit", Style {
    dim: true,
  })

  frame.put_frame((frame.columns - columns) / 2, (frame.rows - rows) / 2, page)
}

fn draw_header(edit page: Frame, season: Summer) {
  page.put(0, 0, "Day {season.day()}/{summer_days}  Fat {season.mother.fat} kg", Style {
    bold: true,
  })

  page.put(45, 0, "You know: {words.skills(season.mother.skills)}", Style {})
  for index, food in Food.all {
    is_now = food.is_in_season(season.day())
    page.put(27 * index, 1, "{food.name} {words.season(food, season.day())}", Style {
      bold: is_now,
      dim: not is_now,
    })
  }
}

fn draw_cub_status(edit page: Frame, season: Summer, is_showing_cubs_map: Bool) {
  young = season.cub
  is_watching = young.is_watching(season.land, season.mother.spot)
  status = words.cub_status(young.attention(season.mother.spot), is_watching)
  page.put(0, cub_row, status, Style {
    color: if is_watching { :green } else { :yellow },
    bold: true,
  })

  page.put(27, cub_row, "Her map: {young.map.percent_known()}%", Style {
    reverse: is_showing_cubs_map,
  })

  page.put(45, cub_row, "Learned: {words.skills(young.skills)}", Style {})
}

fn draw_map(edit page: Frame, season: Summer, is_cubs: Bool) {
  for spot in 0..cell_count {
    put_tile(
      edit page,
      spot,
      if is_cubs { cub_tile(season, spot) } else { mother_tile(season, spot) },
    )
  }

  put_tile(edit page, season.cub.spot, tiles.cub)
  put_tile(
    edit page,
    season.mother.spot,
    if season.mother.spot == season.cub.spot { tiles.both_bears } else { tiles.mother },
  )
}

fn cub_tile(season: Summer, spot: Spot) -> Tile {
  memory = season.cub.map.memories[spot] else return tiles.unknown
  tiles.remembered(memory, spot, season.day() - memory.day)
}

// The real valley is drawn only where she can see it now.
fn mother_tile(season: Summer, spot: Spot) -> Tile {
  if season.mother.can_see(season.land, spot) {
    return tiles.tile_for(season.land.cells[spot], spot, season.day())
  }

  memory = season.mother.seen.memories[spot] else return tiles.unknown
  tiles.remembered(memory, spot, season.day() - memory.day)
}

fn put_tile(edit page: Frame, spot: Spot, tile: Tile) {
  page.put(2 * grid.column_of(spot), map_top + grid.row_of(spot), tile.glyphs, tile.style())
}
