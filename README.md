# What the Cub Saw
A bear foraging game for the terminal, played over generations.

You have one summer to fatten up and show your cub the valley. Next year you are that cub, with only
the map that she saw and the skills that she watched you use. Meanwhile people fence the places where
they found damage, and storms drop trees across the trails. The family lasts until a mother is too
thin for the winter.

## Playing
    stet build
    tmp/main              # a random valley
    tmp/main --seed 7     # the same valley every time

It needs a terminal of at least 80 by 24. It respects NO_COLOR, and it doesn't save.

| Key | What it does |
|-|-|
| arrows, `wasd` or `hjkl` | Walk. Forest takes two turns and the river three. Three turns make a day |
| Space or `e` | Eat where you stand |
| `c` | Call the cub. At play she sees little, and learns nothing |
| `.` | Wait a turn |
| Tab or `m` | Switch between your map and the cub's |
| `z` | Sleep until winter, if you're in the den and fat enough |
| Enter | Go on from the winter |
| `?`, `q` | Show the help and the map's legend, or quit |

| Food | Days, out of 90 | A meal | Wild | Farmed |
|-|-|-|-|-|
| Honey | 8 to 35 | 8 kg | bee tree `YY` | beehive `HH` |
| Berries | 15 to 48 | 3 kg | berry patch `%%` | garden `&&` |
| Fish | 55 to 80 | 4 kg | fish run `>>` | pond `OO` |

You need 80 kg the first winter, and 10 more each year up to 150. Outside the den you need another 20.

A meal at a farm leaves damage for five days, and more meals add up. If the keeper `@` comes by while
it shows, that site is fenced next year, for good. So raid lightly, and just after he has passed.

## What's proved
- After each action, the cub's map has gained just the cells in her sight, as they then are, and the
  rest of it is unchanged. Her mother's inherited map never changes. The next bear inherits exactly
  the cub's map, and her own cub starts with only what's in sight.
- The cub learns a skill exactly when her mother eats with that skill while she's watching, and the
  next bear starts with exactly those skills. A cub who's playing or far off is never watching.
- A site is staked out exactly when the keeper ends a move beside it while it shows damage, and the
  winter fences exactly the staked sites. A wild site is never staked or fenced, and a site whose
  crop is untouched is never staked.
- During a summer, a bear's fat changes only when she eats food that's there and in season.
- An action that's refused changes nothing.

## What's only tested
- Which cells are in sight, how the cub and the keeper move, and how long damage shows.
- That a new valley has no fences, and that all its food can be reached. Each falling tree is
  checked as the game runs, and stays up if it would cut any food off from the den.
- Surviving the winter, the screen and the keys.
- That the game doesn't crash. A computer player plays whole games, with the rules checked at every
  step. It also checks that the first winter can be survived without raiding, and that a good map pays.
