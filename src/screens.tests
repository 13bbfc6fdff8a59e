import ./keyboard { lines_after, map_in, press, valley_4_until_bedtime }
import ./sketch { app_in }

// The characters and the colors.
pub fn screen_of(state: App) -> List<List<tui.Run>> {
  var frame = Frame.new((columns, rows))
  draw(edit frame, state)
  frame.runs()
}

test "nothing on the screen depends on a part of the valley that no bear has seen" {
  unseen = each("Y%f", "H..C", "X~=T")
  var empty = app_in(["D.^^..."], fat: 80)
  var full = app_in(["D.^^...{unseen}"], fat: 80)
  while not empty.family.summer.is_over() {
    for is_showing_cubs_map in [false, true] {
      expect screen_of(App { ..empty, is_showing_cubs_map })
        == screen_of(App { ..full, is_showing_cubs_map })
    }

    for _ in 0..30 {
      empty.act(:wait)
      full.act(:wait)
    }
  }

  expect screen_of(empty) == screen_of(full)
  empty.leave_winter()
  full.leave_winter()
  expect screen_of(empty) == screen_of(full)
}

test "README.md's first meal goes as it says" {
  var state = App { ..App.new(4), prompt: :help }
  expect map_in(press(edit state, " ")).contains("Bb")
  expect lines_after(edit state, "f")[1].starts_with("15 turns away.")
  expect lines_after(edit state, "g")[0] == "The cub runs off after a butterfly."
  expect press(edit state, ".".repeat(26)).contains("Day 14/90")
  expect press(edit state, ".").contains("Day 15/90")
  expect press(edit state, "c").contains("Cub is watching you")

  fed = press(edit state, " ")
  expect fed.lines()[0].contains(" 3/80 kg")
  expect fed.lines()[20..23] == [
    "Cub is watching you       Her map: 12%            Learned: berries",
    "You strip a berry bush. +3 kg. The cub sees how it's done!",
    "A berry patch. 6 meals left. Space eats.",
  ]
}

test "three turns make a day" {
  var state = App.new(1)
  expect press(edit state, "..").contains("Day 1/90")
  expect press(edit state, ".").contains("Day 2/90")
}

test "a site says when to come back, and Space eats" {
  var state = app_in(["DY"])
  early = press(edit state, "d ")
  expect early.contains("It isn't the season for honey.") and early.contains("honey in 7 days")
  expect early.contains("A bee tree. Come back on day 8.")
  ripe = press(edit state, ".".repeat(20) + " ")
  expect ripe.contains("4 meals left")
    and ripe.contains("8/80 kg")
    and ripe.contains("honey until day 35")
}

test "in valley 4, the second line counts down to a season, and says when it's over" {
  (turn, honey) = each((18, "honey in 1 day"), (104, "honey until day 35"), (105, "honey over"))
  var state = App.new(4)
  expect press(edit state, ".".repeat(turn)).lines()[1].starts_with("{honey} ")
}

test "in valley 4, the hint offers berries until the last turn of their season" {
  var state = App.new(4)
  expect lines_after(edit state, "wdddwwwddwwddd" + ".".repeat(128))[1]
    == "A berry patch. 7 meals left. Space eats."
  expect lines_after(edit state, ".")[1] == "A berry patch. Nothing more this year."
}

test "in valley 2335, the hint warns of damage, then counts its days, and then tells of stakes" {
  var state = App.new(2335)
  expect lines_after(edit state, "wdwdwddddddwwwddd.")[1]
    == "A beehive. 4 meals left. Space eats. It will leave damage."
  expect lines_after(edit state, "ee")[1]
    == "A beehive. 2 meals left. Space eats. Damage shows for 20 days."
  expect lines_after(edit state, ".".repeat(30))[1]
    == "A beehive. 2 meals left. Space eats. Staked out for a fence."
}

test "the screen says when the cub is playing, and c calls her" {
  var state = app_in(["D%"])
  _ = press(edit state, "d")
  while not press(edit state, ".").contains("The cub runs off") {
    expect not state.family.summer.is_over()
  }

  expect press(edit state, ".").contains("Cub is playing")

  expect press(edit state, "c").contains("Cub is watching you")
}

test "in valley 4, the screen follows the cub as she catches up" {
  var state = App.new(4)
  expect press(edit state, "wdddwwwddwwdddaaassaas").contains("Cub is left behind")
  expect press(edit state, "c").contains("Cub can't see you")
  expect press(edit state, "c").contains("Cub is watching you")
}

test "the screen says what the cub has learned" {
  var state = app_in(["DY"])
  expect press(edit state, "d" + ".".repeat(20)).contains("Learned: nothing")
  screen = press(edit state, "c ")
  expect screen.contains("The cub sees how it's done!") and screen.contains("Learned: honey")
}

test "the screen keeps what the mother knows apart from what the cub does" {
  // With this much meadow, the cub sees 21 of the 720 cells, and her mother 37.
  open = ".".repeat(7)
  var state = app_in([open, open, open, "...D...", open, open, open], fat: 80)
  morning = press(edit state, "")
  expect morning.contains("Knows: honey, berries, fish") and morning.contains("Learned: nothing")
  expect morning.contains("Her map: 2%")
  winter = press(edit state, "c".repeat(270))
  expect winter.contains("She learned: nothing") and winter.contains("Sedge has seen 2% of")
}

test "the screen counts the fumbles down" {
  var state = app_in(["DY"], skills: [])
  _ = press(edit state, "d" + ".".repeat(20))
  for left in ["3 tries", "2 tries", "1 try"] {
    expect press(edit state, " ").contains("+1 kg. {left} to learn it")
  }

  screen = press(edit state, " ")
  expect screen.contains("At last you see how") and screen.contains("Knows: honey")
}

test "in valley 12, the bee tree has a meal left to teach the cub with" {
  var state = App.new(12)
  fumbled = press(edit state, "awaaaaaa" + ".".repeat(13) + "ceeee")
  expect fumbled.contains(" 4/80 kg") and fumbled.contains("Knows: honey")
  expect fumbled.contains("A bee tree. 1 meal left.") and fumbled.contains("Learned: nothing")
  taught = press(edit state, "ce")
  expect taught.contains(" 12/80 kg") and taught.contains("Learned: honey")
  refused = press(edit state, "e")
  expect refused.contains("There's nothing left here") and refused.contains(" 12/80 kg")
}

test "the screen says why she can't do something" {
  (picture, keys, reason) = each(
    ("D^", "d", "It's too steep"),
    ("DX", "d", "A fallen tree"),
    ("D.", " ", "There's nothing to eat here"),
    ("DY", "d" + ".".repeat(20) + " ".repeat(6), "There's nothing left here"),
    ("DHC", "d" + ".".repeat(20) + " ", "The keeper is too close"),
  )
  var state = app_in([picture])
  expect press(edit state, keys).contains(reason)
}

test "the bottom line has room for all its keys" {
  (keys, new_keys) = each(("", "x look  g go"), ("x", "f meal  n next place  g go there"))
  var state = app_in(["D."])
  screen = press(edit state, keys)
  bottom = screen.lines()[23]
  expect bottom.contains(new_keys) and bottom.ends_with("q quit")
}

test "the help has room for f and Esc" {
  var state = App.new(1)
  screen = press(edit state, "?")
  expect screen.contains("f  find the next meal") and screen.contains("esc  end a look")
}

test "winter shows the cub's map, and Enter wakes her with it" {
  var state = app_in(["D.........Y"], fat: 80)
  _ = press(edit state, "dc".repeat(10) + "a".repeat(10))
  winter = press(edit state, "z.. dd")
  expect winter.contains("Ursa curls round her cub in the den") and map_in(winter).contains("Y")
  expect winter.contains("Never shown, and so lost: honey, berries, fish")

  spring = press(edit state, "\r")
  expect spring.contains("Sedge, year 2")
    and spring.contains("0/90 kg")
    and spring.contains("Knows: nothing")
  expect map_in(spring).contains("Y") and not map_in(press(edit state, "\t")).contains("Y")
}

test "in valley 4, the daughter wakes to her own map, and with no new fence dreams just of storms" {
  var state = App.new(4)
  spring = press(edit state, valley_4_until_bedtime + "\tz\r")
  expect not state.is_showing_cubs_map and not spring.contains("Showing her map")
  expect spring.lines()[21] == "You are Sedge now, with a cub of your own. You dreamed of storms."
}

test "a thin bear ends the family, and Enter starts another" {
  var state = app_in(["D."], fat: 80)
  ending = press(edit state, "z\rd" + ".".repeat(270))
  expect ending.contains("In a cold scrape, Sedge needs 110 kg of fat, and has only 0.")
  expect ending.contains("The family lasted 2 summers") and ending.contains("   1  Ursa      80 kg")
  expect press(edit state, "\r").contains("Ursa, year 1") and state.seed == 2
}

test "after the last valley comes valley 0" {
  var state = App.new(4294967295)
  expect press(edit state, ".".repeat(270)).lines()[2]
    == "The family lasted 1 summer in valley 4294967295."
  expect press(edit state, "\r" + ".".repeat(270)).lines()[2]
    == "The family lasted 1 summer in valley 0."
}
