// What the game says to the player.
import ./calendar { Day }
import ./cub { Attention }
import ./site { Food, Site }
import ./summer { Refusal }

pub fn refusal(reason: Refusal) -> Text {
  match reason {
    :summer_is_over => "The snow has come."
    :mountain => "It's too steep that way."
    :no_food_here => "There's nothing to eat here."
    :out_of_season(food) => "It isn't the season for {food.name}."
    :nothing_left => "There's nothing left here this year."
  }
}

pub fn season(food: Food, day: Day) -> Text {
  if day < food.first_day {
    "in {(food.first_day - day).with_noun("day", "days")}"
  } else if day <= food.last_day {
    "until day {food.last_day}"
  } else {
    "over"
  }
}

pub fn site_underfoot(place: Site, day: Day) -> Text {
  food = place.kind.food
  state: Text = if day < food.first_day {
    "Come back for {food.name} from day {food.first_day}."
  } else if place.has_food(day) {
    "{Int(place.meals).with_noun("meal", "meals")} left. Press Space to eat."
  } else {
    "Nothing more this year."
  }

  "A {place.kind.title}. {state}"
}

pub table cub_status(attention: Attention) -> Str {
  :following => "Cub is following"
  :playing   => "Cub is playing (c calls her)"
  :hurrying  => "Cub is left behind"
}
