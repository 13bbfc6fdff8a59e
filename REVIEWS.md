# Reviews

## 2027-01-08, at 93dd5e5
I found one small bug, and have four cases for the owner. Each was seen in the built game on a terminal.
Keys start once the help page is closed. `!` stands for Enter, and `[33]` for `.` pressed 33 times.

### What I tried
- In a scratch copy that takes keys from a pipe, a computer player played 1,869 summers in 600 valleys.
  At 52,752 moments, a whole round of `f` matched a separate model of NOTES.md, and kept the time and the
  goal. Every inherited map and fence was right, and all unfenced food could be reached each spring.
- That copy made all the million valleys that a random start can pick, and took a million random keys
  in 502 valleys, including the first and the last. Nothing crashed.
- On a terminal: `f` at the last turn of a season, and over the help and the quit question; resizing
  while looking, from 1 by 1 to 500 by 200; Ctrl-Z, Ctrl-C and Esc; bad seeds; and input or output
  that isn't a terminal.

### Bugs
1. **The winter's log bridge may not cross the river.** In valley 3677, press:

       aaassass[33]ceeeeeeesassssceeeeeeewdddddceeeeeeeddddddceeeeeeewwwwwwaaaaawwaz!aaassassss

   She's now on the valley's only "Log bridge". It should lead to the south bank, since NOTES.md says
   that one tree each winter "bridges the river" if any can, and the tree just west of her could have.
   Instead it lies along a bend, with both ends on the north bank and open river south of both its
   cells, so she still has to swim. The first winter's log touched only one bank in 145 of 4,990 valleys.

### For the owner to decide
The game does what NOTES.md says in each of these, but a player could be hurt.

1. **Leaving as soon as the snow warning shows can still end the family.** In valley 10, press:

       aaaaasssssssd[24]ceeeeeeeaaaasssceeeeeeesssaaceeeeeeewwwawwwwceeeeeeedddwwwwwwddddddddz!sssssssdssss[27]ceeeeeeeaaaaaaaaawceeeeeeesssaaceeeeeeewwwawwwwceeeeeeessssdsssaaaaaaaasaaceeeeeee[107]

   The warning has just come on, and looking at the den says that she'd arrive on day 89. Travel there,
   pressing `g` at each stop. Fallen trees that she hadn't seen delay her, and she dies outside with
   106 kg, where the den needed 90. Of 1,140 such ways home that were really barred, 123 ended in the
   snow. Is six turns enough to spare when the way goes by last year's map?
2. **`f` offers a failed crop or a new fence that neither bear has seen.** The ticket says to pass over
   both, and this is the first open question in NOTES.md. It's common: such a site was `f`'s first
   choice at 1,719 of the moments above. In valley 467, press:

       dsdddddsddssfgddsdssdssceeeeceeeefgddssdsddddceeeefgsaaaaaassaaaaaaaaawwwawwwwdwfgceeeeceeeeaasasssssfgceeeeceeeesaaaawwaafgceeeeceeeexddddwwwwwgz!

   `f` offers a beehive 29 turns away, and she walks until day 9 to find it fenced. Which matters more,
   the ticket or rule 10?
3. **`f` offers a meal that she can't get home from.** In valley 10, press:

       fg[10]aaaasss[8]ceeeesssaaceeeeceeeeaaaaaaaasaaceeeeceeeewwwwwwwawfgceeeefgdddssssdddddddddfgceeeeceeee

   `f` says "43 turns away. You'd arrive on day 75, 47 turns from the den." She'd have only 46 left
   on arriving. The player has to do that sum, or else walk 40 turns to "You smell snow." Should
   looking say so?
4. **`f` can pass over a meal that her way would get her.** The ticket says that it never does, but
   rule 12 in NOTES.md excuses a way that's quicker than her map says. In valley 510, press:

       fg[20]dsdddsfg.ceeeeceeeedsdddsssssssceeeeceeeefg.....dddddddceeeefgfg.....wwwwdddwdwwwdfgfg[17]ceeeeceeeefgfgceeeeceeeexddddwwwwwwgz!fgwdwwwddddddddddsssssssssssaaaaaaaaaasasaaawwaaaaasaaawaaaasasaaaaswwawwaawaaaaw

   `f` never offers the berry patch 20 cells east and 2 north, which her map puts 42 turns away, a day
   too late. Traveling there takes 40, and she eats. This came up at 24 of the moments above. Is the
   narrower rule acceptable?
