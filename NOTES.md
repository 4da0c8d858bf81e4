# Notes

## Open questions
- **How large is "the next dose of her usual mix"?** The spec doesn't say. Here it keeps the mix's
  proportions, and brings the total of the mix's nutrients back to that of a fresh batch. So water
  that replaces a drain is fed, and water that replaces evaporation isn't. A grower who feeds every
  top-up asks for that with `--for`.
- **Whose teaspoons and gallons?** US ones: 768 teaspoons make a gallon of 3.785411784 L.

## Rules that must always hold
1. A suggested dose never takes a nutrient above my ceiling, and adds none of one that's over it.
2. A dose is my usual mix in whole syringe marks, and only a ceiling or a part of a mark cuts it.
3. Evaporation and top-ups change only the water.
4. A drain takes the same share of every nutrient as it takes of the water.
5. Weight is never turned into volume, or back, without that product's own density.
6. All that I pour in is counted, whatever units its label uses. Nothing is lost to rounding.
7. A line that can't be understood, or can't have happened, is pointed out and never guessed at.
