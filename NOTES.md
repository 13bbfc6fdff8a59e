# Notes

## Open questions
- Does an `f` that closes the help or cancels a quit count as `f`, for rule 13? Such a key does nothing
  else, so it doesn't count, and a `g` after it works as usual.
- Does "whenever any tree can make one" count a tree beside a ford, or one whose bridge that winter's
  other trees would spoil? Both count. That changes only a winter that would have brought no bridge.

## Rules that must always hold
1. My map starts with exactly the cells that I saw as a cub, as they were when I last saw them.
2. People protect only sites where they found damage.
3. A feeding skill passes on only if the cub was watching when it was used, and then it always does.
4. I gain weight only by eating food that's there and in season.
5. Fallen trees never cut the den off from any food.
6. When I sleep early, the next bear inherits exactly the map and skills that the cub had as I
   pressed `z`.
7. Sleeping early brings the same fences as waiting in the den until the snow.
8. The snow warning tells me nothing about the valley that isn't on my map.
9. A journey leaves the valley, the bears and their maps exactly as the same steps by hand would.
10. Looking changes nothing in the game. Nothing that looking or `f` shows, from the messages to the
    cursor and the marked way, gives away what neither bear has seen.
11. `f` takes no time, and leaves my goal as it was.
12. Pressing `f` again and again reaches every site on my map where my way would get me a meal this
    summer. The way takes as long as my map says, since rule 10 keeps an unseen short cut from me.
13. `fg` never moves me unless `f` offered a meal.
14. Every spring, each log bridge leads from one side of the river to the other, and I can step off
    both ends.

## Other rules
- The first bear knows only berries. Her map is a cub's walk to the nearest berries and fish.
- A mother sees three cells. A cub sees two while following, one while playing, and only her own
  cell when she's more than three behind. Sight passes one tree, but not two, and never rock.
- A range is round: it covers the cells whose centers are less than that many and a half away. A line
  of sight that runs exactly between two cells goes through the southern or eastern one.
- A grown bear keeps what she sees until winter, and passes none of it on.
- Aging fades a memory, and never drops or alters it.
- Both maps always show where both bears are. The keeper shows only on the mother's, while she sees him.
- A bear may hide what's under her, even the keeper or a site's mark.
- On waking, a bear has "dreamed of hammering" if a fence went up that winter, but isn't told where.
- The cub is watching if she isn't playing, and can see her mother from within two cells. What
  counts is what the screen said when the key was pressed. One watched meal is enough.
- The cub often runs off to play at a feeding place. A call takes a turn, reaches her anywhere, and
  keeps her attention for at least five actions. She always finds her mother when the snow falls.
- Without the skill, a meal gives 1 kg, teaches nothing, and leaves ten days of damage at a farm.
  Four such meals of one food in a summer give her the skill, so a lost skill can be worked out again.
- A year's crop is five meals at a bee tree, four at a beehive, seven of wild berries or fish, and
  eight at a garden or pond.
- A bear won't eat at a farm with the keeper within two cells. He does her no other harm.
- A staked site can still be raided until winter. Damage that nobody found is gone by spring.
- Each year, every wild site has a one in five chance of no crop. Farms never fail.
- Each winter up to three trees fall across trails. One more bridges the river, if any can reach the
  other side where a bear can step off. A trunk is up to three cells long, lies all on land or all on
  water, and rots in four years. Where the tree stood is trail for good.
- Until a bridge has rotted, no trunk falls on any cell of it, or on the ground at either end. Another
  tree falls in that one's place, if any can.
- Trees don't grow back, so a late winter may bring no bridge. It brings one if any tree could make one
  as the winter begins. If need be, that tree falls before the others, or from beside a ford.
- Fat isn't burned in summer. A quarter of what's left after the winter is the daughter's head start.
- When `z` is accepted, the cub's map is closed, wherever she is and even if she's playing. No cell is
  added and no memory is refreshed. The keeper walks his round until the snow falls, and stakes out
  any damage that he finds. A refused `z` changes nothing. While her mother only waits in the den, the
  cub may still wander and add to her map.
- Outside the den, the snow warning shows from day 78, and also whenever the turns left are at most
  her way home plus six, whichever map is showing. Her way home is the fewest turns that a walk to the
  den would take by her own map. It crosses no blank cell, and takes each cell as she remembers it.
- While looking, `n` goes by the showing map, in reading order, and wraps round. Switching maps, the
  help and a canceled quit keep the cursor. The last message comes back when looking ends, unless `f`
  ended it.
- Looking describes a cell as the showing map holds it, whoever stands there, and says when it was
  seen. Only the mother's map says "in sight". Ground has the name that the help's legend gives it.
- A site is described as it stood when seen: "no food" if it had no meals or its season was over, else
  the day it ripens if that was still to come, else its meals. Then comes what its mark shows, if any.
- The way to the cursor is the quickest by the mother's map, reckoned as her way home is, and is marked
  on whichever map is showing. In a tie, each step takes the first of north, east, south and west
  that's on a quickest way. Looking gives its turns, the day she'd arrive and her way home from there,
  or says that the snow would come first if it's more turns than are left. If her way home from there is
  more turns than would be left on arriving, it says that she'd be too late for it, even on her own
  cell. `f` offers such a site all the same, and `g` goes.
- While looking, `g` does nothing on her own cell or with no way: she goes on looking, and keeps any
  goal. Otherwise she sets out, even if the snow would come first, and never calls or eats by herself.
- A journey stops at the goal, at snowfall, or after a step that brings one of these. The first that
  applies is the message, even on the last step. What was already so before the step doesn't count.
  1. She sees that a cell still ahead is barred, or slower than she remembered.
  2. The snow warning comes on, and her goal isn't the den. A late step out of the den brings it on.
  3. The keeper comes into her sight.
  4. She sees a feeding site where her map was blank.
  5. The cub runs off to play.
- When not looking, `g` goes on to her goal by a fresh way. With no goal or no way it says so, and takes
  no time. The goal is forgotten once she stands on it, however she came, and at winter.
- If `g` is the very next key after an `f` that offers nothing, it does nothing, so the message and any
  goal stay. Any other key that the game takes ends that, even one with no job. It takes none with Ctrl
  or Alt.
- `f` offers the sites on the mother's map, whichever map is showing, by the turn in which she could
  first eat: on arriving by her way, or as the day that the food ripens begins, if that's later. In a
  tie, the one that's fewer turns away comes first, and then reading order. From a cursor on one of them
  it goes to the next, wrapping round, and otherwise to the first.
- `f` passes over a site if she has no way there, if its season would be over on the day she'd arrive,
  if either bear has seen it fenced or with no meals this summer, or if she remembers it staked out or
  fenced last year. Last year's crop doesn't count, and nor do damage, this year's stakes, the keeper
  or her skills. A failed crop or a new fence is offered until a bear sees it. It does nothing in winter.
- With no site to offer, `f` ends any looking. It says that there may be food if the mother's map has a
  site that she has no way to, whose season isn't over, and that it doesn't pass over for what the bears
  have seen of it. Otherwise it says that there's nothing left to eat.
- After a family dies out, Enter starts the valley with the next number.
- While the window is too small, the game takes no keys. Ctrl-C still quits.
