# Lettuce reservoir dosing

`lettuce` tells a hydroponic grower how much to feed the tank. You keep a notebook, which is a plain
text file of your products' labels, your homemade concentrates, your usual mix and a log of what went
into and out of the tank. The command reads it, and prints each nutrient's concentration and the next
dose in whole syringe marks. Your labels can be in teaspoons per gallon, percent by weight or grams
per liter.

It counts what you supplied and drained, and **ignores what the plants absorb.** It never changes the
notebook.

## The everyday round
Build the command once, from this folder:

    stet release -o out/lettuce

### 1. Write the notebook
Start from a copy of [example.txt](example.txt), and put in your own syringe, labels, recipes and
mix. Give a ceiling to each nutrient that a dose mustn't take too high, as in `ceiling N 180 ppm`.
[What a notebook can say](#what-a-notebook-can-say) lists every kind of line.

Replace the log at the end with your own, and add a line whenever you top up, drain or dose. The
sample's last lines record that the level had dropped, and that 10 L were then drained and the tank
was refilled:

```
2027-01-07 evaporate to 37 L
2027-01-07 drain 10 L
2027-01-07 water to 40 L
```

The program only knows the level that you log. **If the level has dropped, write `evaporate to`
before you log a drain or ask for a dose.**

### 2. Run the command
Give it the name of your notebook:

    out/lettuce example.txt

```
The tank holds 40 L.

Nutrient     Now  After dose  Ceiling  (ppm)
N         113.13      154.08   180.00
P          28.66       39.00        -
K         130.84      178.03   220.00
Ca         99.61      135.77        -
Mg         27.66       37.72        -
S          28.24       38.43        -
Fe          1.75        2.38     4.00

Next dose: the usual mix for 10.64 L of water.

Part A   266 marks  (5 full syringes and 16 marks)
Part B   266 marks  (5 full syringes and 16 marks)
Cal-Mag   34 marks

Once it's in the tank, add this to the log:
dose 53.2 mL Part A
dose 53.2 mL Part B
dose 6.8 mL Cal-Mag
```

The table shows each nutrient in ppm, now and after the dose. One that's above its ceiling now is
marked `OVER`. If there's no dose to give, the report says why. If the notebook has a mistake, you
get its line number and no report.

### 3. Measure the dose
Draw each part's marks with your syringe, and add them to the tank. The sample's syringe holds 50
marks, so 266 marks of Part A are 5 full syringes and 16 marks more.

### 4. Log it
Copy the report's `dose` lines to the end of the notebook. **Until you do, the next run will suggest
the same dose again.**

## Feeding a set amount of water
The command works out how much of the tank's water needs feeding. To name that amount yourself, add
`--for`. Your ceilings still apply.

    out/lettuce example.txt --for 5L

## Planning a water change
When a nutrient is `OVER`, or a ceiling cuts your dose, `--change` gives the least to drain, the
water to add and the dose after it. It needs a `tank` entry. These commands log an overdose in a
copy of the sample, and ask for the way out:

    cp example.txt out/overdosed.txt
    echo 'dose 250 mL Part B' >> out/overdosed.txt
    out/lettuce out/overdosed.txt --change

```
The tank holds 40.25 L.

Nutrient     Now  After change  Ceiling  (ppm)
N         227.79        176.87   180.00   OVER
P          28.48         38.85        -
K         130.03        177.34   220.00
Ca        240.41        164.12        -
Mg         27.49         37.89        -
S          28.07         38.28        -
Fe          1.74          2.37     4.00

Drain 32.25 L, down to the 8 L mark.
Add 32 L of water, up to the 40 L mark.
Next dose: the usual mix for 34.12 L of water.

Part A   853 marks  (17 full syringes and 3 marks)
Part B   853 marks  (17 full syringes and 3 marks)
Cal-Mag  111 marks  (2 full syringes and 11 marks)

Once it's done, add this to the log:
drain to 8 L
water to 40 L
dose 170.6 mL Part A
dose 170.6 mL Part B
dose 22.2 mL Cal-Mag
```

It tries no drain, and then each mark below both the present level and the fill level, from the
highest down to 0. Each time, plain water brings the tank up to the fill level, if it's below that.
It takes the first choice for which an ordinary run, with your `--for` if you gave it, would mark
nothing `OVER` and name no ceiling as cutting or stopping the dose.

If none works it says `No plan`. Either a ceiling would cut the dose even in fresh water, or the tank
has dried out, and needs water before a drain can remove anything.

**Only ceilings call for a drain, so a nutrient that has none can stay high.**

## Weighing a dose
To pour each part into a cup on a scale, add `--weigh`. Each part's row then also shows what its
marks weigh. It works with `--for` and `--change`, and changes nothing else in the report.

**A part can only be weighed if it has a `density` line of its own.** The sample has one for Cal-Mag:

    out/lettuce example.txt --weigh

```
The tank holds 40 L.

Nutrient     Now  After dose  Ceiling  (ppm)
N         113.13      154.08   180.00
P          28.66       39.00        -
K         130.84      178.03   220.00
Ca         99.61      135.77        -
Mg         27.66       37.72        -
S          28.24       38.43        -
Fe          1.75        2.38     4.00

Next dose: the usual mix for 10.64 L of water.

Part A   266 marks  no density  (5 full syringes and 16 marks)
Part B   266 marks  no density  (5 full syringes and 16 marks)
Cal-Mag   34 marks       7.8 g

Once it's in the tank, add this to the log:
dose 53.2 mL Part A
dose 53.2 mL Part B
dose 6.8 mL Cal-Mag
```

To give a concentrate a density, weigh a measured volume of it, and add a line such as
`density 112 g per 100 mL` to its recipe. With that line, Part A's row shows 59.5 g.

A weight is in grams, rounded down to a tenth. 0 marks show as `0.0 g`, and marks that weigh less
than a tenth of a gram as `<0.1 g`. The lines to log are still the marks in mL, so they can count up
to a tenth of a gram more of each part than you weighed out.

## What a notebook can say
Define each thing above the line that uses it. A comment starts with `# `, and upper and lower case
are the same.

To comment out a product or the mix, comment out its indented lines too. An indented line is refused
if an unindented comment that starts with the word `bottle`, `powder`, `concentrate` or `mix` stands
between it and its heading. If that comment is just a note, indent it.

Numbers look like `2`, `0.5` or `1/4`. Volumes are in mL, L, or US tsp, tbsp, fl oz, cup, qt and
gal. Weights are in mg, g, kg, wt oz and lb. A rate looks like `2 tsp/gal` or `12 g per 5 gal`.
The nutrients are N, P, K, Ca, Mg, S, Fe, Mn, Zn, B, Cu, Mo, Cl, Ni, Si, Na, Co, Se, I, V and Al.

### Your equipment and products
| Entry | Meaning |
|-|-|
| `tank 40 L marked every 1 L` | The level that you fill to, and the marks on the tank's side. That level is a whole number of marks, from 1 to 1,000. The entry may stand anywhere |
| `syringe 10 mL marked every 0.2 mL` | What you measure doses with |
| `oxide P2O5 is 0.4364 P` | A factor, needed for each oxide that you name |
| `ceiling N 180 ppm` | The most that a dose may lead to. ppm means mg/L |
| `bottle NAME`, `powder NAME` | A product, with its label indented below |
| `concentrate NAME` | A recipe, with lines such as `60 g Epsom salt` and `makes 1 L` indented below. Its liquids have to fit in what it makes. It may have a `density` |
| `mix` | Your usual mix, with lines such as `1/2 tsp/gal Cal-Mag` indented below |

| Label line | Meaning |
|-|-|
| `N 4%` or `N 4% w/w` | By weight |
| `N 4% w/v` or `N 40 g/L` | By volume |
| `N 50 ppm at 1 tsp/gal` | What a rate supplies to water |
| `density 1.15 g/mL` or `density 6 g/tsp` | Needed to measure by volume what's labeled by weight, or the reverse, and for `--weigh` |

A bottle's or concentrate's density has to be from 0.5 to 2.5 g/mL, and its nutrients may come to at
most 2.5 g/mL. A powder's density has to be above 0.023 g/mL, and its limit for both is 23 g/mL.

### The log
| Log line, which may start with a date such as `2027-01-07` | Meaning |
|-|-|
| `water 5 L`, `water to 40 L` | Plain water added |
| `evaporate 3 L`, `evaporate to 37 L`, `evaporate all` | Only water left, to the air or the plants |
| `drain 10 L`, `drain to 30 L`, `drain all` | Water left with its share of each nutrient |
| `dose 53 mL Part A`, `dose 2 g Epsom salt` | A product added |

`water to` may name as little as exactly half of the log's level, and the difference is taken to have
evaporated. Any less is refused as a slip. If the level really fell that far, write `evaporate to`
or `drain to` first.

With a `tank` entry, a `water` or `water to` line is refused if it leaves the level above twice the
fill level, with or without `--change`. The entry has no other effect on an ordinary report. A logged
dose is always counted, even if it breaks a ceiling or that limit.

A liquid that's dosed by weight and has no density adds its nutrients but no volume, so a later drain
takes too large a share of them. Giving it a density makes later drains exact.

## How the dose is chosen
The dose keeps your mix's proportions. As far as your ceilings allow, it feeds the largest of these
amounts of water:
- What brings the total of the mix's nutrients back to that of a fresh batch.
- For each of N, P and K that the mix supplies, what brings back that nutrient alone. This is rounded
  down to whole marks of the part that supplies most of it, or the first listed in a tie. If that
  part has one mark for every 4 L, 5 L short counts as 4 L, and 3 L as nothing.

Other nutrients count only through the total, so one of them can stay short. Restoring a short
nutrient can take the rest above a fresh batch, so give a ceiling to any that mustn't rise.

A dose is judged by its whole marks, so a part at 0 marks takes no room. It fits if they take no
nutrient above its ceiling at the tank's present level. The dose's own volume doesn't count as room,
so you can pour the parts in any order.

If the whole dose doesn't fit, you get the largest that does. The report then shows the least water
that gives those marks, and names the ceiling that the next larger dose would break. A nutrient
that's `OVER`, and that the mix supplies, stops the dose, and its ceiling is the one named. Where
several qualify, the notebook's first is named.

There's no dose until the mix's main part, the one that supplies the most nutrients, comes to a whole
mark. Any other part that comes to less is shown as 0 marks. If the main part would come to 0 marks
even with no ceilings, none is blamed, whatever is `OVER`.

## What it doesn't catch
- **A slip within the ranges above goes unnoticed,** such as `density 2.1 g/mL` for 1.2, or
  `water to 70 L` for 40. With no `tank` entry, water has no upper limit.
- **So does a deleted heading.** Its indented lines join the product above.
- `evaporate to 4 L`, typed for 40 L, is believed, and so is an oxide's factor that's far too small.
- A part that keeps coming to 0 marks is never made up, so its nutrient can run down.
- With a coarse syringe and no ceiling, parts that are hard to measure can overfeed another, a little
  more with each dose.
- Once a plan is logged, `--change` may ask for another small drain.
- A nutrient with no ceiling is never marked, however far it is above a fresh batch.
- Rounding can take nearly half off a very small weight, so use the syringe for those.
- `drain all` removes nothing from a tank that has dried out. If you scrub it, log some water first.

## Exit codes
It exits with 0 after a report, even one with no dose, no plan or a nutrient marked `OVER`. It exits
with 1 for a mistake in the notebook, which it names by line, with 2 for a wrong option, an
unreadable file or `--change` with no `tank` entry, and with 3 if it couldn't print.

## What's proved, and what's only tested
A rule that's proved has been checked by the compiler for every possible notebook. One that's only
tested has been tried on examples. Above all, it's proved that a suggested dose takes no nutrient
above your ceiling, that evaporation removes only water, that a drain removes nutrients in
proportion, and that weight never becomes volume without the product's own density.

The arithmetic is in exact fractions. But the proofs start from what was read from the notebook, so
every rule below relies on these jobs, which are **only tested**:
- Reading your options and the notebook's lines, with their units, labels, oxide factors, densities,
  ceilings, names and dates.
- Stopping at a mistake and naming its line. That includes a line that can't be understood, one under
  a commented-out heading, and one that breaks a limit, such as a label of over 100% or a recipe
  whose liquids don't fit.
- That the mix, syringe and `tank` entry in use are the ones that were read.
- That the tool finishes without a crash, and with the right exit code.

### The dose
These rules are proved:
- The marks that are printed take no nutrient above its ceiling, and add none of one that's over.
- Without `--for`, the water to feed is the largest of the amounts for the total, N, P and K. The
  last three are worked out as described above, whatever else the tank holds.
- Each part gets its usual rate for the same amount of water, rounded down to a whole mark.
- Unless a nutrient of the mix is `OVER`, a dose that's due is cut only if its whole marks don't fit,
  and no larger dose of the usual mix would fit.
- A cut dose's water is the least that gives its marks. The ceiling that's blamed is the first that's
  `OVER` and in the mix, or else the first that the next larger dose would break.
- No ceiling is blamed if the main part would come to 0 marks without any.
- With a mix and some water, you get the dose unless the mix's main part comes to 0 marks. That's
  the part that supplies the most nutrients, or the first in a tie.

The amount of water for the total is only tested.

### Products and the log
These rules are proved:
- Once a number such as `0.5` or `1/3` is picked out of a line, it's taken at its exact value.
- Any amount of a product holds just what its label says.
- Weight becomes volume, or the reverse, only by a `density` line of the product's own. Without one,
  you can't measure by volume what's labeled by weight, or the reverse.
- A concentrate holds all that its ingredients did, and nothing else.
- No bottle or concentrate is accepted with a density outside 0.5 to 2.5 g/mL, or with more than
  2.5 g/mL of nutrients given by volume or by its recipe. The same goes for a powder and its own
  limits. Counting the nutrients given by weight, and accepting a product that's within the limits,
  are only tested.
- The tank starts empty. Only the log lines that were read change it, each once and in order.
- Water and evaporation change the level as written, and add or remove no nutrient. A drain takes
  the same share of every nutrient as of the water. A dose adds just what it holds.
- The tank can't lose more water than it has, or be lowered to a higher level, and `water to` can't
  lower it by more than half. With a `tank` entry, no line of water leaves it above twice the fill
  level. Any other change of level is allowed.

### The report
These rules are proved:
- "After dose" is the present tank plus the marks shown.
- A nutrient gets a row if it's in the tank or the dose, or has a ceiling. Its figures are rounded to
  two places or shown as `<0.01`, and it's marked `OVER` just when it's over now.
- Each part's row has its own marks, and its line to log has exactly those marks in mL.
- From one full syringe up, the syringes and marks in parentheses add up to the row's marks.

The tank's level as printed, the layout, the reason for no dose and all other wording are only
tested. So is the rule that a line to log reads back as the same dose.

### A water change
These rules are proved:
- The plan is the first choice that works, as described above. So no higher mark under the fill
  level works, and nor does leaving the drain out.
- You only get `No plan` if no choice works. Then the tank is dry, or a ceiling would cut the dose
  even in fresh water.
- "After change" is what the drain, the water and the marks shown leave, and has nothing over its
  ceiling. The rules for the dose and the log hold for it, and its lines to log have the exact levels.

The plan's sentences and their figures are only tested. So are the rules that "Now" matches "After
change" once you log the plan, and that a `tank` entry only limits the water without `--change`.

### Weights
These rules are proved:
- With `--weigh`, each part's row has the weight of its own marks, by its product's density, rounded
  down to a tenth of a gram. It shows `0.0 g`, `<0.1 g` or `no density` just as described above.
- Once the options are read, `--weigh` has no effect on the marks, the plan or the lines to log.

It's only tested that the column lines up, that there's no such column without `--weigh`, and that
the reason for no dose is the same either way.

### Other checks
One test compares the printed figures with a separate model on generated logs, and each plan with
what trying drains in the log finds. Another compares each dose with what trying every amount of
water finds, and a third tries damaged notebooks. Two things are checked on every call instead of
proved: that reducing a fraction leaves no remainder, and that the log accepts a plan's drain and
water.
