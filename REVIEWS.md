# Reviews

## 2027-01-08, at 93dd5e5
I found one small bug, and have four cases for the owner. Each was seen in the built game on a terminal.
Keys start once the help page is closed. `!` stands for Enter, and `[33]` for `.` pressed 33 times.

### What I tried
- In a scratch copy that takes keys from a pipe, a computer player played 1,869 summers in 600 valleys.
  At 52,752 moments, a whole round of `f` matched a separate model of NOTES.md, and kept the time and the
  goal. Every inherited map and fence was right, and all unfenced food could be reached each spring.
- That copy made all the million valleys that a random start can pick, and took a million random keys
  in 502 valleys, including the first and the last. Nothing crashed.
- On a terminal: `f` at the last turn of a season, and over the help and the quit question; resizing
  while looking, from 1 by 1 to 500 by 200; Ctrl-Z, Ctrl-C and Esc; bad seeds; and input or output
  that isn't a terminal.

### Bugs
1. **The winter's log bridge may not cross the river.** In valley 3677, press:

       aaassass[33]ceeeeeeesassssceeeeeeewdddddceeeeeeeddddddceeeeeeewwwwwwaaaaawwaz!aaassassss

   She's now on the valley's only "Log bridge". It should lead to the south bank, since NOTES.md says
   that one tree each winter "bridges the river" if any can, and the tree just west of her could have.
   Instead it lies along a bend, with both ends on the north bank and open river south of both its
   cells, so she still has to swim. The first winter's log touched only one bank in 145 of 4,990 valleys.

### For the owner to decide
The game does what NOTES.md says in each of these, but a player could be hurt.

1. **Leaving as soon as the snow warning shows can still end the family.** In valley 10, press:

       aaaaasssssssd[24]ceeeeeeeaaaasssceeeeeeesssaaceeeeeeewwwawwwwceeeeeeedddwwwwwwddddddddz!sssssssdssss[27]ceeeeeeeaaaaaaaaawceeeeeeesssaaceeeeeeewwwawwwwceeeeeeessssdsssaaaaaaaasaaceeeeeee[107]

   The warning has just come on, and looking at the den says that she'd arrive on day 89. Travel there,
   pressing `g` at each stop. Fallen trees that she hadn't seen delay her, and she dies outside with
   106 kg, where the den needed 90. Of 1,140 such ways home that were really barred, 123 ended in the
   snow. Is six turns enough to spare when the way goes by last year's map?
2. **`f` offers a failed crop or a new fence that neither bear has seen.** The ticket says to pass over
   both, and this is the first open question in NOTES.md. It's common: such a site was `f`'s first
   choice at 1,719 of the moments above. In valley 467, press:

       dsdddddsddssfgddsdssdssceeeeceeeefgddssdsddddceeeefgsaaaaaassaaaaaaaaawwwawwwwdwfgceeeeceeeeaasasssssfgceeeeceeeesaaaawwaafgceeeeceeeexddddwwwwwgz!

   `f` offers a beehive 29 turns away, and she walks until day 9 to find it fenced. Which matters more,
   the ticket or rule 10?
3. **`f` offers a meal that she can't get home from.** In valley 10, press:

       fg[10]aaaasss[8]ceeeesssaaceeeeceeeeaaaaaaaasaaceeeeceeeewwwwwwwawfgceeeefgdddssssdddddddddfgceeeeceeee

   `f` says "43 turns away. You'd arrive on day 75, 47 turns from the den." She'd have only 46 left
   on arriving. The player has to do that sum, or else walk 40 turns to "You smell snow." Should
   looking say so?
4. **`f` can pass over a meal that her way would get her.** The ticket says that it never does, but
   rule 12 in NOTES.md excuses a way that's quicker than her map says. In valley 510, press:

       fg[20]dsdddsfg.ceeeeceeeedsdddsssssssceeeeceeeefg.....dddddddceeeefgfg.....wwwwdddwdwwwdfgfg[17]ceeeeceeeefgfgceeeeceeeexddddwwwwwwgz!fgwdwwwddddddddddsssssssssssaaaaaaaaaasasaaawwaaaaasaaawaaaasasaaaaswwawwaawaaaaw

   `f` never offers the berry patch 20 cells east and 2 north, which her map puts 42 turns away, a day
   too late. Traveling there takes 40, and she eats. This came up at 24 of the moments above. Is the
   narrower rule acceptable?

## 2027-01-08, at 90a1165
I found no new bug, and have four more cases for the owner. Each was seen in the built game on a terminal,
and keys are written as above. The code hasn't changed since the last review, so its bug still stands.

### What I tried
- **Long families.** In a scratch copy that takes keys from a pipe, a computer player lived through 8,422
  winters in 300 valleys, up to year 40. Sleeping early always left the same valley as waiting, and all
  unfenced food could be reached. One family played 102 summers on a terminal, and ended up using 5 MB.
  The only blemish is a lost space that late: "Sedge, year 102Day 1/90".
- **The screen, looking and traveling,** in years drawn from all of those. A separate model agreed on
  62,103 screens (every symbol on the showing map, the snow warning and whether the cub is watching), on
  23,056 looks, and on where and why 19,281 journeys stopped. A call always held the cub for five actions.
- **A bridge that has rotted unseen,** with nothing barring the way. She set out when warned, and got
  home in all 1,413 tries, in 29 valleys.
- **The keeper's round.** At 1,796 of 1,800 farms, one well-timed meal can go unnoticed in the first year.
- **The terminal.** Other terminals' arrows and Enter, split and broken key sequences, pastes, 14 settings
  of color and locale, signals, and closing the window. No stray input took a turn.

### For the owner to decide
None of these breaks a rule in NOTES.md, but each could mislead or hurt a player.

1. **With no meal left, `fg` walks on to her old goal.** In valley 4, press `[225]fgcfg`. The call makes
   her too late for the fish, so the second `f` says "There's nothing left to eat on your map." But `g`
   at once replaces that message, and takes her two days further from the den under the snow warning.
   README.md says that `fg` "sets out for the next meal". Should `g` hold still after an `f` that finds none?
2. **`f` can say that nothing is left on the first morning, with food all over her map.** In valley 120:

       waaaaawawawaawwawwwaaaceeeeesassssasa....ceeeeeeedwdddddddsssssceeeeeeewwwdddceeeeeeeddwwwwceeeeeeesssssdddsz!f

   Her map has five sites, and four of them have a whole crop. One fallen tree bars her only known way,
   yet `wwwwaaassaa` goes round it to a berry patch by day 6. The ticket asks for these words, but they
   tell her to give up when she should explore. Should `f` say that she knows no way there?
3. **A year can be lost before it begins, and nothing says so.** In valley 2335, press:

       wdwdwddddddwwwddd.eewwwwwwddedddddsseeessssssssssaewwaaaaeeeesaaaawawaaaaeeeeeeeddddwwdddddddddd[53]eeeeeeeeaaaaaaaaasasaaaaaasassaz!

   All six farms are fenced, and seven of the ten wild crops have failed. The whole valley holds 70 kg,
   and she needs 90. A spring with too little food ended 99 of the 300 families above, the earliest in
   year 8. Is that how a family should end, or should enough always grow?
4. **A later tree can make a bridge a dead end.** In valley 30, press:

       sssssssssdsddssss...ceeeeewwaaaass[6]ceeeeeeewwwwwdwceeeeeeesssaaaaawceeeeeeewwwwwaaceeeeeeeddddddwwdwwwz!wddddddddss[30]ceeeeeeewwaaaaaaasssssssassceeeeeeesssasssceeeeeeewwwwaaasassaaaaaceeeeeeeawwwwwdwwwdddceeeeeeedddwdddwddwwwaz!dssssssdsdsdddddw

   She's on last year's log bridge, and a new trunk bars its north end, so she has to swim. Only a new
   bridge is promised to lead ashore, and 2,250 of the springs above had an old one that didn't. In 280,
   the winter's new log lay wholly on an old one and added no crossing, as in valley 114's third year.
   Should falling trees keep clear of bridges?
