# What the Cub Saw
A bear foraging game for the terminal, played over generations.

You have one summer to fatten up and show your cub the valley. Next year you are that cub, with only
the map that she saw and the skills that she watched you use. Meanwhile people fence the places where
they found damage, and storms drop trees across the trails. The family lasts until a mother is too
thin for the winter.

## Playing
    stet build
    tmp/main              # a random valley
    tmp/main --seed 7     # the same valley every time

It needs a terminal of at least 80 by 24. It uses color if there are 256 or more, unless NO_COLOR is
set. It doesn't save.

| Key | What it does |
|-|-|
| arrows, `wasd` or `hjkl` | Walk. Forest takes two turns and the river three. Three turns make a day |
| Space or `e` | Eat where you stand |
| `c` | Call the cub. At play she sees little, and learns nothing |
| `.` | Wait a turn |
| Tab or `m` | Switch between your map and the cub's |
| `x` | Look at the map, which takes no time. The walking keys move a cursor, `n` jumps to the next feeding site or den, and `x` or Esc ends it |
| `f` | Look at the feeding site where you could eat soonest, and press it again for the next. `fg` sets out for the next meal, or holds still if there's none |
| `g` | Travel to the cursor by the marked way. When you're not looking, go on to where you were going |
| `z` | Sleep until winter, if you're in the den and fat enough. The cub sleeps too, and sees no more |
| Enter | Go on from the winter |
| `?`, `q` | Show the help and the map's legend, or quit |

| Food | Days, out of 90 | A meal | Wild | Farmed |
|-|-|-|-|-|
| Honey | 8 to 35 | 8 kg | bee tree `YY` | beehive `HH` |
| Berries | 15 to 48 | 3 kg | berry patch `%%` | garden `&&` |
| Fish | 55 to 80 | 4 kg | fish run `>>` | pond `OO` |

You need 80 kg the first winter, and 10 more each year up to 150. Outside the den you need another 20.

While you're out, you're warned of the snow from day 78, or sooner if your way home would leave six
turns or fewer to spare. That goes by your own map, so a fallen tree that you haven't seen can still
make you late. So can a bridge that has rotted away since you saw it.

Looking tells you when a cell was seen, what a site held then, when you'd get there, and whether that
would be too late to get home. The cursor is in reverse video, and the way is underlined. That way goes
by your own map too. A journey stops if it turns out to be barred or slower, when you smell snow (unless
you're going home), when the keeper or a new feeding place comes into sight, and when the cub runs off.
Press `g` to go on.

`f` counts the walk and any wait for the food to ripen. It passes over a site that you have no way to,
or would reach after its season, or that either bear knows to be fenced or bare this year. Last year's
meals have grown back, and last year's stakes are a fence. A failed crop or a new fence that neither
bear has seen can still waste a trip. If `f` has nothing to offer, it tells you whether there may be
food on your map that you know no way to. Then it's time to explore.

A meal at a farm leaves damage for five days, and more meals add up. If the keeper `@` comes by while
it shows, that site is fenced next year, for good. So raid lightly, and just after he has passed.
Fences and failed crops together can leave too little food in the valley for a winter, and nothing
warns you of it. That's the price of raiding.

## What's proved
The proofs cover each action (a step, a meal, a call or a wait), sleeping early, the snow warning, each
change of generation, each cell of the two maps, looking, traveling and finding the next meal. They
don't rule out a crash, and they share two gaps:
- **Finding a way is only tested.** It's proved that a way crosses no cell that's blank or barred on the
  mother's map. It isn't proved that one is found whenever there is one, that it leads to the right
  place, that it's the quickest, or that its turns are counted rightly. The rules for the snow warning,
  traveling and the next meal take the way and its turns as they were found.
- **The keys and the screen are only tested.** That includes which action a key runs, which map is shown
  and described, and the words and marks. The exceptions are the rules that looking changes nothing,
  that the marked way gives nothing away, and that `fg` needs a meal.

**Sight and memory**
- A cell is in sight exactly when it's in range, with no rock and at most one tree in the way. The
  mother's range is three. The cub's is two while following, one at play, and just her own cell
  when she's far behind.
- After each action, each bear's map has gained just the cells in her sight, as they then are, and
  the rest of it is unchanged. The cub also looks as a meal ends, and between her two steps.
  That the look between steps is from the very cell that she crossed is only tested.
- The inherited map never changes. The next bear inherits exactly the cub's map, and beyond that she
  and her own cub start with only what's in sight of the den.
- The characters chosen for a remembered cell show it as it was on the day it was last seen: ripe,
  damaged, staked or fenced. A cell that was never seen is blank. Neither the characters nor the colors
  depend on what has become of it since, or on where the keeper is. Only the mother's map shows the
  real valley, and only within her sight.

**Skills and meals**
- The cub is watching exactly when she isn't playing and can see her mother from within two cells.
  She learns a skill exactly when her mother eats with that skill while she's watching, and the next
  bear starts with exactly those skills. A meal that she watches puts that site on her map, as the
  meal left it.
- During a summer, the mother gains a skill exactly at her fourth fumble at that food, and loses none.
- During a summer, her fat changes only when she eats food that's there and in season. She gains that
  food's kilos, or 1 kg without the skill. The figures in the table of foods are only tested.
- A meal takes one from the site that she stands on. At a farm it adds five days of damage, or ten
  without the skill. No other crop or damage changes, and nor does any ground or trunk.
- An action is refused exactly when the summer is over, the way is barred, there's no food in season
  underfoot, or she would be raiding within two cells of the keeper. A refused action changes nothing.

**People and winter**
- A site is staked out exactly when the keeper is beside it in a turn when it shows damage, and the
  winter fences exactly the staked sites. A wild site is never staked or fenced, and a site whose
  crop is untouched is never staked. That there is a keeper, and where he walks, are only tested.
- The family dies out exactly when the snow finds the mother short of the fat given above. Her
  daughter starts with a quarter of what's to spare.
- By spring no damage shows, every farm has a whole crop, and each wild site has a whole one or none.
- Each winter a trunk comes a year nearer to rotting, unless a new one falls on it. A new trunk has four
  years to go, comes only in a winter when a tree fell, and is never on a site, a meadow, the den or the
  cabin. None falls on a log bridge that hasn't rotted.

**Sleep and the snow warning**
- Sleeping brings the snow exactly when she's in the den and fat enough, and never ends the family.
  If it's refused, nothing changes in the valley or the bears, and no time passes.
- It leaves the cub's map and skills exactly as they were, so those are what the next bear inherits.
- While they sleep the keeper looks in every turn until the snow, and stakes out sites by the same rule.
- There's a warning exactly when she's outside the den, and either it's day 78 or later, or the turns
  left are at most her way home plus six.
- The warning depends only on the time, her own map, and where she and the den are.

**Looking and traveling**
- `x` and `f` change nothing in the valley, the bears, the time or her goal. Nor does any key but `g` while
  you're looking.
- The next place, for `n`, is the next feeding site or den on the showing map, in reading order,
  wrapping round.
- A cell's description depends only on that map's memory of it and, on the mother's, whether it's in
  sight. The way and its figures depend only on the time, her own map, and where she, the cursor and the
  den are. Which cells are marked depends only on her own map, and where she and the cursor are.
- Following a way leaves the valley, the bears and their maps exactly as walking some first part of it
  by hand would. How far she goes is only tested.

**The next meal**
- A site on the mother's map is offered exactly when a way is found that arrives before its season is
  over, neither bear has seen it fenced or out of meals this summer, and she doesn't remember it staked
  out or fenced last year.
- Sites are ordered by when she could first eat there: on arriving, or when the food ripens if that's
  later. In a tie, the one that's fewer turns away comes first, and then reading order.
- From a site that's offered, the next meal is the next in that order, wrapping round, and none is
  jumped over. From any other cell it's the first. There's no next meal only if no site is offered.
- If there's no next meal, `fg` changes nothing in the valley, the bears, the time or her goal, and
  keeps `f`'s message. That leaves out an `f` that only closes the help or cancels a quit.
- The choice depends only on the time, the two bears' maps, and where she and the cursor are. So does
  whether there may be food that she knows no way to. That this is judged rightly is only tested.

## What's checked as the game runs
- Each falling tree is checked, and stays up if it would cut any food off from the den. It's proved
  that after any winter in which a tree falls, a bear can walk from the den to every unfenced site.
- It also stays up if it would leave any log bridge that doesn't lead across. It's proved that after
  any winter in which a tree falls, each log on the water is part of a straight bridge with open ground
  at both ends, just one of which has the river to its south.
- Each of the cub's steps is to a neighboring cell.
- A new generation begins only once the snow has fallen on a mother who's fat enough.

## What's only tested
- How the cub and the keeper move, when the cub plays, and how long each ground takes to cross.
- The first bear's map and skill. That a new valley has no damage or fences, that all its food can be
  reached, and that a fence never cuts off other food.
- How many trees fall and where, that a winter brings a bridge whenever a tree can make one, and how
  often a wild crop fails.
- That a bridge's ends really are on the two sides of the river, and that it still leads across after a
  winter in which no tree falls. An onlooker follows each bridge until it rots, through twelve winters.
- The finished screen, its words and colors, how memories fade, and the keys.
- That sleeping early brings the same fences as waiting in the den, since that depends on where the
  keeper walks.
- That a bear whose map is right gets home if she leaves when she's warned, and that looking tells
  her exactly when she couldn't get to a place and home again.
- Where a journey stops, what it says, and when the goal is forgotten. Whole summers of journeys by an
  old map are checked against an onlooker who finds its own way and walks it by hand.
- That `f` goes round every site on her map that really has a meal, if her map says that she'd reach it
  in time. It can miss one that an unseen short cut would get her to. Three summers of raids at a time
  are checked against an onlooker who knows the real valley.
- That the finished screen gives nothing away while looking or after `f`. It's compared between valleys
  that differ only where neither bear has seen.
- The size of each crop, and that one bee tree is enough to work out honey and teach it.
- That the game doesn't crash. A computer player plays whole games, and an onlooker with its own rule
  of sight keeps a diary. Every inheritance and a sample of the screens are checked against it.
- That the first winter can be survived without raiding, and that a good map pays.
