# Notes

## Open questions about the spec
- **Does a grown bear remember what she sees for herself?** The spec calls her memories "the only
  map". Here she starts her summer with nothing else, and she keeps what she then sees until winter.
  None of that is passed on, unless her own cub saw it too.
- **Does "aging" mean forgetting?** The spec also says that the map has exactly the cells the cub
  saw. So memories fade in color and go out of date, but none is dropped or altered.
- **Is a lost skill lost for good?** Here a grown bear can work one out again, slowly and wastefully.
  Otherwise a family could only ever get worse.

## Rules that must always hold
1. My map starts with exactly the cells that I saw as a cub, as they were when I last saw them.
2. People protect only sites where they found damage.
3. A feeding skill passes on only if the cub was watching when it was used, and then it always does.
4. I gain weight only by eating food that's there and in season.
5. Fallen trees never cut the den off from any food.
