# Notes

## Rules that must always hold
1. My map starts with exactly the cells that I saw as a cub, as they were when I last saw them.
2. People protect only sites where they found damage.
3. A feeding skill passes on only if the cub was watching when it was used, and then it always does.
4. I gain weight only by eating food that's there and in season.
5. Fallen trees never cut the den off from any food.
6. When I sleep early, the next bear inherits exactly the map and skills that the cub had as I pressed
   `z`, wherever she was. It brings the same fences as waiting in the den until the snow.
7. The snow warning tells me nothing about the valley that isn't on my map.
8. A journey leaves the valley, the bears and their maps exactly as the same steps by hand would.
9. Looking, by `x` or by `f`, changes nothing in the game, not even the time or my goal. Nothing that it
   shows, from the messages to the cursor and the marked way, gives away what neither bear has seen.
10. Pressing `f` again and again reaches every site on my map where my way would get me a meal this
    summer. The way takes as long as my map says, since rule 9 keeps an unseen short cut from me.
11. `fg` never moves me unless `f` offered a meal. If it offered none, a `g` that's the very next key
    does nothing, so the message and my goal stay. Any other key that the game takes ends that, even one
    with no job. An `f` that only closes the help or cancels a quit doesn't count as `f`.
12. Every spring, each log bridge leads from one side of the river to the other, and I can step off both
    ends. Until it has rotted, no trunk falls on it or on the ground at either end.

## Other rules
These are the ones that neither SPEC.md nor README.md gives.

**Sight and the maps**
- The first bear's map is a cub's walk to the nearest berries and fish.
- A range is round: it covers the cells whose centers are less than that many and a half away. A line
  of sight that runs exactly between two cells goes through the southern or eastern one.
- The mother looks around after each action. The cub takes up to two steps in an action, and looks after
  each, and as a meal ends. She may wander and add to her map even while her mother waits in the den.
- Both maps always show where both bears are. The keeper shows only on the mother's, while she sees him.
  A bear may hide what's under her, even the keeper or a site's mark.

**The cub**
- Whether she watched a meal goes by what the screen said when the key was pressed.
- A call reaches her anywhere, and keeps her attention for at least five actions.
- She always finds her mother when the snow falls.

**Food and people**
- Fat isn't burned in summer.
- An action that's refused changes nothing and takes no time, and the same goes for `z`.
- A year's crop is five meals at a bee tree, four at a beehive, seven of wild berries or fish, and eight
  at a garden or pond. Each year, every wild site has a one in five chance of no crop. Farms never fail.
- A staked site can still be raided until winter. Damage that nobody found is gone by spring.
- On waking, a bear has "dreamed of storms and hammering" if a fence went up, but isn't told where.

**Fallen trees**
- A trunk is up to three cells long, and lies all on land or all on water, but never on a site, a meadow,
  the den or the cabin. Where the tree stood is trail for good.
- Each winter up to three trees fall across trails. If one has to stay up for rule 5 or 12, another falls
  in its place, if any can.
- One more tree bridges the river, if any could as the winter begins. That counts a tree beside a ford,
  and one whose bridge that winter's other trees would spoil: if need be, it falls before them. Trees
  don't grow back, so a late winter may bring no bridge.

**Looking**
- A way is the quickest walk by the mother's map, for looking, journeys, `f` and the snow warning alike,
  whichever map is showing. It crosses no blank cell, and takes each cell as she remembers it. In a tie,
  each step takes the first of north, east, south and west that's on a quickest way.
- `n` goes by the showing map, in reading order, and wraps round. Switching maps, the help and a canceled
  quit keep the cursor. The last message comes back when looking ends, unless `f` ended it.
- A cell is described as the showing map holds it, whoever stands there. Only the mother's map says "in
  sight". Ground has the name that the help's legend gives it.
- A site is described as it stood when seen: "no food" if it had no meals or its season was over, else
  the day it ripens if that was still to come, else its meals. Then comes what its mark shows, if any.
- Looking gives the way's turns, the day she'd arrive and her way home from there, or says that the snow
  would come first if it's more turns than are left. If her way home is more turns than would be left on
  arriving, it says that she'd be too late for it, even on her own cell.
- `f` offers the sites on the mother's map, whichever map is showing. In a tie for the soonest meal, the
  one that's fewer turns away comes first, and then reading order. From a cursor on one of them it goes
  to the next, wrapping round, and otherwise to the first. Damage, this year's stakes, the keeper, her
  skills and being too late to get home make no difference. With no site to offer, it ends any looking.
  It then says that there may be food if a site that she has no way to isn't past its season or known to
  be fenced or bare, and otherwise that there's nothing left to eat.

**Journeys**
- While looking, `g` does nothing on her own cell or with no way: she goes on looking, and keeps any
  goal. Otherwise she sets out, however late it is, and never calls or eats by herself.
- When not looking, `g` goes on to her goal by a fresh way. With no goal or no way it says so, and takes
  no time. The goal is forgotten once she stands on it, however she came, and at winter.
- A journey stops at the goal, at snowfall, or after a step that brings one of these. The first that
  applies is the message, even on the last step. What was already so before the step doesn't count.
  1. She sees that a cell still ahead is barred, or slower than she remembered.
  2. The snow warning comes on, and her goal isn't the den. A late step out of the den brings it on.
  3. The keeper comes into her sight.
  4. She sees a feeding site where her map was blank.
  5. The cub runs off to play.

**Keys**
- In winter, only Enter, `?` and `q` do anything. After a family dies out, Enter starts the valley with
  the next number, and valley 0 follows 4294967295.
- The game takes no key with Ctrl or Alt, and none while the window is too small. Ctrl-C always quits.
