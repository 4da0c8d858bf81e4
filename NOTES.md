# Notes

## Rules that must always hold
1. A suggested dose never takes a nutrient above my ceiling, and adds none of one that's over it.
2. A dose is my usual mix in whole syringe marks, and only a ceiling cuts it. So without `--for`,
   plenty of one nutrient never shrinks the dose that N, P or K calls for. With nothing `OVER`, it's
   cut only if its whole marks don't fit, and no further than needed. No ceiling is blamed when
   there would be no dose even without my ceilings.
3. Evaporation and top-ups change only the water.
4. A drain takes the same share of every nutrient as it takes of the water.
5. Weight is never turned into volume, or back, without that product's own density.
6. All that I pour in is counted, whatever units its label uses. Nothing is lost to rounding.
7. A line that can't be understood, or can't have happened, is pointed out and never guessed at.
8. No `water to` line lowers the level by more than half. With a `tank` entry, no `water` or
   `water to` line leaves it above twice the fill level.
9. If I follow a plan and add its lines to the log, they're accepted, "Now" shows the figures that
   "After change" did, and nothing is `OVER`.
10. A plan never has me drain more than I need to: no higher mark under the fill level works, and
    nor does leaving the drain out.
11. A weight that's shown is that of the marks beside it, rounded down to a tenth of a gram. Asking
    for it never changes the marks, the plan or the lines to log.

## Other rules
### The notebook
- Any line break ends a line and its comment, including a lone CR, a form feed and Unicode's.
- A comment's first word runs up to a space, so `# mix well` is taken for a commented-out heading,
  but `# mix, then wait` isn't.
- A bare `oz` and a comma in a number are refused, since each can be read in two ways.
- Nothing is defined twice, so a batch with a new recipe needs a new name.
- A character that can't be printed safely is shown in a line to log as `�`, and the name still
  finds its product that way. So two names can't differ only in which such character they have.
- A `tank` entry can't be dated or indented.
- Dates can't go backward, and have no other effect.

### Products and the mix
- A factor for a plain oxide, such as K2O, has to name that oxide's own element. Any other name,
  such as potash or K2SO4, may have a factor for any one element.
- A label lists each element once. A product's elements come to at most 100% of its weight, and if
  it has a density, that counts those given by volume or by a recipe.
- With no density, only the nutrients given by volume or by a recipe count toward a limit in g/mL.
- A powder can't be in the mix, even with a density, since a syringe can't measure it.
- A product may list no nutrients, but the mix as a whole has to supply some.

### The tank and its ceilings
- A liquid dose raises the level by its volume. A powder doesn't.
- A tank that dries out gets no dose until it has water. Meanwhile any nutrient in it that has a
  ceiling is marked `OVER`.
- A tank that's above its fill level is left there by a plan with no drain, and dosed at that level.
- A ceiling is kept exactly, but shown to two places, so 0.045 ppm appears as 0.05.
- A ceiling on an oxide is converted to its element, and shown as that.
