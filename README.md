# What the Cub Saw
This is a game for the terminal about what one generation passes on to the next.

You are a mother bear, with one summer to fatten up and show your cub the valley. Next year you are that
cub, with only the map that she saw and the skills that she watched you use. Meanwhile people fence the
places where they found damage, and storms drop trees across the trails. The aim is to keep the family
going for as many summers as you can. It ends when a mother is too thin for the winter.

## Your first meal
You need a terminal of at least 80 by 24. Build the game, and start it in valley 4:

    stet build
    tmp/main --seed 4

1. The game opens on the help page, which explains the map's symbols. Press Space to close it. You are
   the `B` on the map, and your cub is the `b`.
2. Press `f` to find the next meal. It's a berry patch that you remember, 15 turns away.
3. Press `g` to go there. As you arrive, the screen says "The cub runs off after a butterfly."
4. The berries aren't ripe yet. Press `.` 27 times to wait, until the top line says "Day 15/90".
5. Press `c` to call the cub. The screen says "Cub is watching you".
6. Press Space to eat.

The top line now shows "3/80 kg", and the lines under the map say:

    Cub is watching you       Her map: 12%            Learned: berries
    You strip a berry bush. +3 kg. The cub sees how it's done!
    A berry patch. 6 meals left. Space eats.

Put on 80 kg and get back to the den `()`, and next year she'll know how to eat berries.

Leave out `--seed` to play a random valley. The game doesn't save. It uses color if the terminal has 256
colors or more, unless NO_COLOR is set.

## How to play
A summer has 90 days, and a day has three turns.

| Press | To |
|-|-|
| arrows, `wasd` or `hjkl` | Walk. A step takes one turn, or two into forest and three into the river. |
| Space or `e` | Eat where you stand, which takes a turn. |
| `c` | Call the cub, which takes a turn. |
| `.` | Wait a turn. |
| Tab or `m` | Switch between your map and the cub's. |
| `x` | Look at the map. The walking keys move a cursor, `n` jumps to the next feeding site or den, and `x` or Esc ends the look. |
| `f` | Look at the site where you could eat soonest. Press it again for the next. |
| `g` | Travel to the cursor. When you're not looking, go on to where you were going. |
| `z` | Sleep until winter, if you're in the den and fat enough. The cub sleeps too, and sees no more. |
| Enter | Go on from the winter. |
| `?` or `q` | Show the help, or quit. |

### Getting fat
You need 80 kg for the first winter, and 10 more each year up to 150. If the snow finds you outside the
den, you need another 20. Your daughter starts with a quarter of what you had to spare.

| Food | Days | A meal | Wild | Farmed |
|-|-|-|-|-|
| Honey | 8 to 35 | 8 kg | bee tree `YY` | beehive `HH` |
| Berries | 15 to 48 | 3 kg | berry patch `%%` | garden `&&` |
| Fish | 55 to 80 | 4 kg | fish run `>>` | pond `OO` |

Each food takes a skill, and the first bear knows only berries. Without the skill you fumble, so the meal
gives 1 kg and teaches the cub nothing. Your fourth fumble at one food in a summer earns you its skill.

### Showing the cub
The cub learns a skill by watching you use it once. She's watching if she isn't playing, and can see you
from within two cells. She often runs off to play at a feeding site, so call her before you eat.

You see three cells around you. She sees two while she follows you, one while she plays, and just her own
when she's more than three behind. Sight passes one tree, but not two, and never rock. What only you have
seen stays on your map until winter, and isn't passed on. Beyond your sight, a map shows each cell as it
was last seen. A memory's colors fade with age, but age never drops or alters it.

### Raiding farms
A meal at a farm leaves damage for five days, or ten if you fumble, and more meals add up. If the keeper
`@` passes beside a site while its damage shows, he stakes it out, and from next year it's fenced for good.
So raid lightly, and just after he has gone by. You won't dare to raid within two cells of him, but he
does you no other harm. Fences and failed wild crops together can leave too little food in the valley for
a winter, and nothing warns you of it. That's the price of raiding.

### Finding your way
Rock, fences and fallen trees bar your way, but a tree that falls across the river is a bridge. A fallen
tree rots away in four years.

Looking takes no time. It tells you when a cell was seen, what a site held then, when you'd get there, and
whether that would be too late to get home. The cursor is in reverse video, and the way to it is
underlined. A journey stops early when there's news, such as the cub running off. Press `g` to go on.

`f` counts the walk and any wait for the food to ripen. It passes over a site that you have no way to, or
would reach after its season, or that either bear knows to be fenced or bare this year. It assumes that
last year's meals have grown back, and that last year's stakes are a fence. A failed crop or a new fence
that neither bear has seen can still waste a trip. If it says that there may be food that you know no way
to, it's time to explore.

While you're out, you're warned of the snow from day 78, or sooner if your way home would leave six turns
or fewer to spare. That goes by your own map, so a fallen tree or a rotted bridge that you haven't seen
can still make you late.

NOTES.md has the finer rules.

## What's proved, and what's only tested
`stet prove` shows that a proved rule holds in every game, unless the game crashes. `stet test --scripts`
tries the other rules on many games, but not on all.

### The brief's three rules
1. **The inherited map has exactly the cells that the cub saw, as they were when she last saw them.**
   It's proved that each action adds just the cells in her sight to her map, as they then are, and that
   the next bear inherits exactly that map. She also looks between two steps, and it's only tested that
   she does so from the very cell that she crossed.
2. **People protect only sites where they found damage.** It's proved that a site is staked out exactly
   when the keeper is beside it while it shows damage, and that winter fences exactly the staked sites.
   It's only tested that a new valley has a keeper and no fences.
3. **A feeding skill passes on only if the cub was watching when it was used.** It's proved that she
   learns a skill exactly when she watches it used, and that the next bear starts with just those skills.

As a second check of all three, a computer plays whole games while an onlooker keeps its own diary.

### What else is proved
- **Sight** has exactly the ranges and obstacles given above. A remembered cell is given the symbols that
  it had when it was seen, and neither they nor its colors depend on what has happened there since.
- **Fat** comes only from eating food that's underfoot and in season. A fumble's kilo, the skill at the
  fourth fumble, and the days of damage are as given above.
- **An action** is refused exactly when the summer is over, the way is barred, there's nothing to eat or
  the keeper is too near. It then changes nothing.
- **Winter** ends the family exactly when the mother is short of the fat given above, and otherwise passes
  on a quarter of what's spare. It clears all damage, and gives each farm a whole crop and each wild site
  a whole one or none. Each trunk rots in four years, and none falls on a bridge or a site.
- **Sleeping early** works exactly when she's in the den and fat enough, and leaves the cub as she was.
- **The snow warning** is due exactly as described above, going by the way home that was found.
- **Looking** changes nothing in the game until you press `g`, and the place chosen for `n` is the next in
  reading order. A cell's description, the marked way, the site chosen for `f` and the snow warning give
  away nothing that neither bear has seen.
- **The sites chosen for `f`** are exactly those described above, soonest first, going by the ways that
  were found. If there's none, `fg` holds still, unless the `f` only closed the help or canceled a quit.
- **A journey's way** crosses no cell that's blank or barred on her map. Wherever she stops, the game is
  just as if she had walked there by hand.

### What's checked as the game runs
- Each falling tree is checked, and stays up if it would cut the den off from any unfenced food, or leave
  a bridge without open ground at both ends. Thanks to that check, it's proved that neither is so after
  any winter in which a tree falls.
- The game checks that each of the cub's steps is to a neighboring cell, and that a new generation begins
  only once the snow has fallen on a mother who's fat enough.

### What's only tested
Take any rule that isn't listed above as only tested. These are the main ones.
- **Ways** are found whenever there is one, lead to the right place, are the quickest, and have their
  turns counted rightly. So a bear whose map is right gets home if she leaves when she's warned.
- **Journeys** stop where they should, and `f` reaches every real meal that her map says she has time for.
- **The keys** run the right actions. **The finished screen** has the right map, words and colors, and
  gives nothing away.
- **The cub and the keeper** move as they should, and the figures for food, crops and walking are right.
- **A new valley's food** can all be reached, and a fence never cuts any off.
- **A winter brings a bridge** whenever a tree can make one, and it joins the river's two sides until it rots.
- **The game** doesn't crash, its first winter can be survived without raiding, and a good map pays.
