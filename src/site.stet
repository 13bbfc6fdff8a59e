// The places where a bear can feed.
import ./calendar { Day }

// `kilos` is the fat from one meal.
pub table Food | first_day: Day | last_day: Day | kilos: u8 {
  honey        | 8              | 35            | 8
  berries      | 15             | 48            | 3
  fish         | 55             | 80            | 4
}

pub fn Food.is_in_season(self, day: Day) -> Bool { @first_day <= day <= @last_day }

// A bee tree outlasts the fumbles that it takes to learn, so that a meal is left to show the cub.
pub table Kind | food: Food | is_farmed: Bool | full_crop: u8 | title: Str {
  bee_tree     | :honey     | false           | 5             | "bee tree"
  berry_patch  | :berries   | false           | 7             | "berry patch"
  fish_run     | :fish      | false           | 7             | "fish run"
  beehive      | :honey     | true            | 4             | "beehive"
  garden       | :berries   | true            | 8             | "berry garden"
  pond         | :fish      | true            | 8             | "trout pond"
}

// How long the damage from one meal shows at a farm, before the rain hides it.
const tidy_damage_days = 5
const clumsy_damage_days = 10

// People stake out a site when they find damage there, and fence it during the winter.
pub type Protection = open | staked | fenced

pub type Site {
  pub readonly kind: Kind,
  // What's left of this year's crop, whether or not it's in season.
  pub readonly meals: u8,
  // The first day on which no damage shows.
  pub readonly clean_from: Size = 0,
  pub readonly protection: Protection = :open,
}
  claim @meals <= @kind.full_crop
  // People take no interest in wild food.
  claim @kind.is_farmed or (@protection is :open and @clean_from == 0)
  // A site whose crop is untouched shows no damage, and isn't staked out.
  claim if @meals == @kind.full_crop { @clean_from == 0 and @protection is not :staked }

pub fn Site.new(kind: Kind) -> Site { Site { kind, meals: kind.full_crop } }

pub fn Site.has_food(self, day: Day) -> Bool { @kind.food.is_in_season(day) and @meals > 0 }

pub fn Site.shows_damage(self, day: Day) -> Bool { day < @clean_from }

// How many days its damage will show, counting today.
pub spec fn Site.damage_days(self, day: Day) -> Int { max(@clean_from - day, 0) }

// One meal has gone. At a farm that adds five days of damage, or ten if it was clumsy.
pub spec fn Site.is_after_meal(self, before: Site, day: Day, is_clumsy: Bool) -> Bool {
  added_days = if not before.kind.is_farmed { 0 } else if is_clumsy { 10 } else { 5 }
  @kind == before.kind
    and @meals == before.meals - 1
    and @damage_days(day) == before.damage_days(day) + added_days
}

// It has the same crop and the same damage, though it may have been staked out.
pub spec fn Site.is_uneaten_since(self, before: Site) -> Bool {
  @kind == before.kind and @meals == before.meals and @clean_from == before.clean_from
}

pub fn Site.take_meal(edit self, day: Day, is_clumsy: Bool) {
  require @meals > 0
  claim @is_after_meal(old self, day, is_clumsy)

  @meals -= 1
  if @kind.is_farmed {
    @clean_from = max(@clean_from, day)
      + if is_clumsy { clumsy_damage_days } else { tidy_damage_days }
  }
}

pub fn Site.inspect(edit self, day: Day) {
  if @protection is :open and @shows_damage(day) { @protection = :staked }
}

// The snow has hidden any damage that nobody found.
pub fn Site.begin_year(edit self, has_crop: Bool) {
  @meals = if has_crop { @kind.full_crop } else { 0 }
  @clean_from = 0
  if @protection is :staked { @protection = :fenced }
}
