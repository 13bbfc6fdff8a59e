// What the game says to the player. The rules that it speaks of are in other modules.
import ./calendar { Day, Turn }
import ./cub { Attention }
import ./family { Family, Life, rough_den_kilos }
import ./journey { Stop }
import ./mother { fumbled_kilos }
import ./site { Food, Site }
import ./summer { Outcome, Refusal }

const names = ["Ursa", "Sedge", "Moss", "Wren", "Fern", "Hazel", "Tansy", "Rowan", "Ivy", "Alder"]

const playthings = ["a butterfly", "a frog", "a pine cone", "a grasshopper", "her own shadow"]

pub const first_morning = "You wake hungry, with a new cub and what you remember from being one."

pub const no_goal = "Press x to choose where to go."
pub const no_way = "You know no way there."
pub const no_meal = "There's nothing left to eat on your map."
pub const no_way_to_food = "There may be food on your map, but you know no way to it."

pub const snow_warning =
  "Snow is coming. Get back to the den (), or you'll need {rough_den_kilos} kg more."

pub fn name(year: Int) -> Str { names[(year - 1) % names.size] }

pub fn waking(year: Int, has_new_fences: Bool) -> Text {
  news = if has_new_fences {
    "You dreamed of storms and hammering."
  } else {
    "You dreamed of storms."
  }

  "You are {name(year)} now, with a cub of your own. {news}"
}

pub fn cub_runs_off(turn: Turn) -> Text {
  "The cub runs off after {playthings[turn % playthings.size]}."
}

pub fn stop(reason: Stop, turn: Turn) -> Text {
  match reason {
    :way_is_worse => "The way isn't as you remember it."
    :smells_snow => "You smell snow."
    :sees_keeper => "You see the keeper."
    :found_site => "You spot a feeding place."
    :cub_ran_off => cub_runs_off(turn)
  }
}

pub fn cant_sleep(kilos: Int) -> Text { "You can only sleep in the den, with {kilos} kg of fat." }

pub fn refusal(reason: Refusal) -> Text {
  match reason {
    :summer_is_over => "The snow has come."
    :mountain => "It's too steep that way."
    :fallen_tree => "A fallen tree. The cub could never climb it."
    :fence => "A fence. It stings your nose."
    :keeper_is_near => "The keeper is too close. You don't dare."
    :no_food_here => "There's nothing to eat here."
    :out_of_season(food) => "It isn't the season for {food.name}."
    :nothing_left => "There's nothing left here this year."
  }
}

table knack(food: Food) -> Str {
  :honey   => "lift out a honeycomb"
  :berries => "strip a berry bush"
  :fish    => "catch a fish"
}

pub fn outcome(happened: Outcome) -> Text {
  match happened {
    :time_passed => ""
    :ate(food) => "You {knack(food)}. +{food.kilos} kg"
    :taught(food) => "You {knack(food)}. +{food.kilos} kg. The cub sees how it's done!"
    :fumbled(food, 0) =>
      "+{fumbled_kilos} kg. At last you see how to {knack(food)}. Now show the cub."
    :fumbled(food, left) => "Nobody showed you how to {knack(food)}. +{fumbled_kilos} kg. {left.with_noun("try", "tries")} to learn it."
  }
}

pub fn season(food: Food, day: Day) -> Text {
  if day < food.first_day {
    "in {(food.first_day - day).with_noun("day", "days")}"
  } else if day <= food.last_day {
    "until day {food.last_day}"
  } else {
    "over"
  }
}

pub fn hint(family: Family) -> Text {
  summer = family.summer
  if summer.land.cells[summer.mother.spot].site is some(place) {
    site_underfoot(place, summer.day())
  } else if summer.is_in_den() and family.is_fat_enough() {
    "You're fat enough for the winter. Press z to sleep, or show the cub more."
  } else {
    ""
  }
}

fn site_underfoot(place: Site, day: Day) -> Text {
  food = place.kind.food
  state: Text = if day < food.first_day and place.meals == 0 {
    "There will be no {food.name} here this year."
  } else if day < food.first_day {
    "Come back on day {food.first_day}."
  } else if place.has_food(day) {
    "{Int(place.meals).with_noun("meal", "meals")} left. Space eats."
  } else {
    "Nothing more this year."
  }

  "A {place.kind.title}. {state}{risk(place, day)}"
}

fn risk(place: Site, day: Day) -> Text {
  if place.protection is :staked {
    " Staked out for a fence."
  } else if place.shows_damage(day) {
    " Damage shows for {(place.clean_from - day).with_noun("day", "days")}."
  } else if place.kind.is_farmed and place.has_food(day) {
    " It will leave damage."
  } else {
    ""
  }
}

pub table cub_status(attention: Attention, is_watching: Bool) -> Str {
  :following | true  => "Cub is watching you"
  :following | false => "Cub can't see you"
  :playing   | _     => "Cub is playing (c calls)"
  :hurrying  | _     => "Cub is left behind"
}

pub fn skills(foods: Set<Food>) -> Text {
  if foods.is_empty() { return "nothing" }
  Food.all.filter(food => foods.has(food)).map(food => food.name).join(", ")
}

pub fn snowfall(family: Family) -> Text {
  bear = name(family.year())
  fat = family.summer.mother.fat
  bed = if family.summer.is_in_den() { "the den" } else { "a cold scrape" }
  if family.is_fat_enough() {
    "Snow falls. {bear} curls round her cub in {bed}, with {fat} kg of fat."
  } else {
    "Snow falls. In {bed}, {bear} needs {family.fat_needed()} kg of fat, and has only {fat}."
  }
}

pub fn life_story(year: Int, life: Life) -> Text {
  fat = "{life.fat} kg".pad_start(7)
  shown = "{life.percent_shown}%".pad_start(5)
  "{"{year}".pad_start(4)}  {name(year).pad_end(8)}{fat}  {shown}  {skills(life.taught)}"
}
