# Notes

## Open questions about the spec
- **Does a grown bear remember what she sees for herself?** The spec calls her memories "the only
  map". Here she starts her summer with nothing else, and she keeps what she then sees until winter.
  None of that is passed on, unless her own cub saw it too.
- **Does "aging" mean forgetting?** The spec also says that the map has exactly the cells the cub
  saw. So memories fade in color and go out of date, but none is dropped or altered.
- **Is a lost skill lost for good?** Here a grown bear can work one out again, slowly and wastefully.
  Otherwise a family could only ever get worse.
- **Should honey be teachable without a raid?** The first bear lacks the skill, and her four fumbles
  use up the only bee tree. So a family that never raids never passes it on. A second tree would do.
- **Should trees grow back?** Here they don't, so the river's banks run out. About one valley in four
  gets no new bridge in its twentieth winter, and hardly any does in its fortieth.
- **Should the cub sleep when her mother does?** Here she plays on outside until the snow falls, so
  she may inherit cells that she was never led to. Her map could be closed at `z`.
- **Should the snow warning come sooner?** It starts on day 78, and about one valley in thirty has a
  site that's too far from the den by then. It could go by the length of the way home.
- **May a bear hide what's under her?** Here the mother covers her cell, even if the keeper is on it,
  and the cub covers a site's mark of ripeness, damage or stakes. A line of text could tell of those.

## Rules that must always hold
1. My map starts with exactly the cells that I saw as a cub, as they were when I last saw them.
2. People protect only sites where they found damage.
3. A feeding skill passes on only if the cub was watching when it was used, and then it always does.
4. I gain weight only by eating food that's there and in season.
5. Fallen trees never cut the den off from any food.

## Other rules
- The first bear knows only berries. Her map is a cub's walk to the nearest berries and fish.
- A mother sees three cells. A cub sees two while following, one while playing, and only her own
  cell when she's more than three behind. Sight passes one tree, but not two, and never rock.
- A range is round: it covers the cells whose centers are less than that many and a half away. A line
  of sight that runs exactly between two cells goes through the southern or eastern one.
- Both maps always show where both bears are. The keeper shows only on the mother's, while she sees him.
- On waking, a bear has "dreamed of hammering" if a fence went up that winter, but isn't told where.
- The cub is watching if she isn't playing, and can see her mother from within two cells. What
  counts is what the screen said when the key was pressed. One watched meal is enough.
- The cub often runs off to play at a feeding place. A call takes a turn, reaches her anywhere, and
  keeps her attention for at least five actions. She always finds her mother when the snow falls.
- Without the skill, a meal gives 1 kg, teaches nothing, and leaves ten days of damage at a farm.
  Four such meals of one food in a summer give her the skill.
- A year's crop is four meals of honey, seven of wild berries or fish, and eight at a garden or pond.
- A bear won't eat at a farm with the keeper within two cells. He does her no other harm.
- A staked site can still be raided until winter. Damage that nobody found is gone by spring.
- Each year, every wild site has a one in five chance of no crop. Farms never fail.
- Each winter up to three trees fall across trails. One more bridges the river, if any can reach a
  bank that a bear can step onto. A trunk is up to three cells long, lies all on land or all on water,
  and rots in four years. Where the tree stood is trail for good.
- Fat isn't burned in summer. A quarter of what's left after the winter is the daughter's head start.
- Sleeping early is the same as waiting in the den, so the keeper goes on with his round, and the cub
  may still wander and add to her map.
- After a family dies out, Enter starts the valley with the next number.
- While the window is too small, the game takes no keys. Ctrl-C still quits.
