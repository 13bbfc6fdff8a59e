// What the game says to the player.
import ./calendar { Day }
import ./cub { Attention }
import ./mother { fumbled_kilos }
import ./site { Food, Site }
import ./summer { Outcome, Refusal }

pub fn refusal(reason: Refusal) -> Text {
  match reason {
    :summer_is_over => "The snow has come."
    :mountain => "It's too steep that way."
    :no_food_here => "There's nothing to eat here."
    :out_of_season(food) => "It isn't the season for {food.name}."
    :nothing_left => "There's nothing left here this year."
  }
}

table knack(food: Food) -> Str {
  :honey   => "lift out a honeycomb"
  :berries => "strip a berry bush"
  :fish    => "catch a fish"
}

pub fn outcome(happened: Outcome) -> Text {
  match happened {
    :time_passed => ""
    :ate(food) => "You {knack(food)}. +{food.kilos} kg"
    :taught(food) => "You {knack(food)}. +{food.kilos} kg. The cub sees how it's done!"
    :fumbled(food, 0) =>
      "+{fumbled_kilos} kg. At last you see how to {knack(food)}. Now show the cub."
    :fumbled(food, left) => "Nobody showed you how to {knack(food)}. +{fumbled_kilos} kg. {left.with_noun("try", "tries")} to learn it."
  }
}

pub fn season(food: Food, day: Day) -> Text {
  if day < food.first_day {
    "in {(food.first_day - day).with_noun("day", "days")}"
  } else if day <= food.last_day {
    "until day {food.last_day}"
  } else {
    "over"
  }
}

pub fn site_underfoot(place: Site, day: Day) -> Text {
  food = place.kind.food
  state: Text = if day < food.first_day {
    "Come back for {food.name} from day {food.first_day}."
  } else if place.has_food(day) {
    "{Int(place.meals).with_noun("meal", "meals")} left. Press Space to eat."
  } else {
    "Nothing more this year."
  }

  "A {place.kind.title}. {state}"
}

pub table cub_status(attention: Attention, is_watching: Bool) -> Str {
  :following | true  => "Cub is watching you"
  :following | false => "Cub can't see you"
  :playing   | _     => "Cub is playing (c calls)"
  :hurrying  | _     => "Cub is left behind"
}

pub fn skills(foods: Set<Food>) -> Text {
  if foods.is_empty() { return "nothing" }
  Food.all.filter(food => foods.has(food)).map(food => food.name).join(", ")
}
