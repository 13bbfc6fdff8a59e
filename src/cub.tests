import ./grid { spot_at }
import ./sketch { valley_of }

const strip = ["D..............."]

fn cub_who_is(mood: Mood) -> Cub { Cub { ..Cub.newborn(spot_at(0, 0)), mood } }

test "she sees two cells around while following, one while playing, and none while hurrying" {
  (mood, mother, cells_seen) =
    each((Mood.curious, 3, 3), (Mood.playing(2), 1, 2), (Mood.curious, 4, 1))
  var young = cub_who_is(mood)
  young.look(valley_of(strip), spot_at(mother, 0), 1)
  expect young.map.memories[..16].count(memory => memory is not none) == cells_seen
}

test "a call ends her game, and she runs to her mother's side" (seed: u32) {
  var young = cub_who_is(:playing(7)), rng = random.new(seed)
  young.hear_call()
  for column in [2, 4, 5, 5, 5] {
    young.move(valley_of(strip), spot_at(6, 0), 1, edit rng)
    expect young.spot == spot_at(column, 0)
  }
}

test "left alone, she both plays and follows, and keeps off the rocks" {
  var young = cub_who_is(:curious), rng = random.new(1), moves_playing = 0
  for _ in 0..1000 {
    young.move(valley_of(strip), spot_at(6, 0), 1, edit rng)
    expect young.spot < 16
    if young.mood is :playing(_) { moves_playing += 1 }
  }

  expect 150 < moves_playing < 400
}

test "she runs off half the time at a feeding place, and seldom elsewhere" {
  (picture, least, most) = each(("D%", 450, 550), ("D.", 30, 70))
  land = valley_of([picture])
  var rng = random.new(1), games = 0
  for _ in 0..1000 {
    var young = cub_who_is(:curious)
    young.move(land, spot_at(1, 0), 1, edit rng)
    if young.mood is :playing(_) { games += 1 }
  }

  expect least <= games <= most
}

test "she can't learn from too far away, or through trees or rock" {
  (picture, learns) = each(
    ("D.Y", true),
    ("D..Y", false),
    ("D...Y", false),
    ("DTY", true),
    ("DT.Y", false),
    ("DTTY", false),
    ("D^Y", false),
  )
  var young = cub_who_is(:curious)
  expect young.attend_lesson(valley_of([picture]), spot_at(picture.size - 1, 0), :honey) == learns
  expect young.skills.has(:honey) == learns
}
