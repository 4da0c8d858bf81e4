# Reviews
Both bugs below have since been fixed, and the owner has settled all ten questions. README.md gives
today's rules, and the limits that remain.

## 2027-01-07, at cba9431
One bug, in `--change`. No dose crossed a ceiling, and no weight was wrong for its density.

### What was tried
- The 24 given cases, which all match.
- 4,000 generated notebooks against a separate exact model of README.md's rules, with and without
  `--for`, `--change` and `--weigh`. The figures, marks, weights and choices to drain all agreed.
  Each report's lines were then logged and the tool was run again, which is how the bug showed.
- 8,000 damaged notebooks, some cut short or with a line repeated. Also odd characters in names, a
  notebook given twice, a report fed back in, dry and overfull tanks, and wrong options. None
  crashed it, and every odd name that was accepted read back from its line to log.
- Ten years of daily drains, with 14 nutrients and 1,000 marks: under 3 s with `--change --weigh`.

### Bug: `--change` drains a fresh batch, for a ceiling that stops no dose
The two doses here are the ones that the tool suggests for the 15 L of water.

```
tank 15 L marked every 1 L
syringe 10 mL marked every 1 mL
ceiling Ca 80 ppm
bottle Grow
  N 120 g/L
bottle Boost
  Ca 20 g/L
mix
  1 tsp/gal Grow
  4 mL/L Boost
water 15 L
dose 19 mL Grow
dose 60 mL Boost
```

**The right answer** is `No dose: Grow comes to less than one mark.`, and with `--change`, also
`No drain is needed.` Nothing is `OVER`, and the ceiling stops nothing: with the `ceiling` line
deleted there's still no dose, and the tool prints just those lines. NOTES.md says that there's no
dose until the main part comes to a whole mark, that a ceiling is only said to cut a dose if it
takes a mark off it, and that a plan never drains more than is needed.

**What it did.** An ordinary run says `No dose: the Ca ceiling leaves too little room.` `--change`
says `Drain 4.08 L, down to the 11 L mark.`, and then to refill and dose. That throws out a quarter
of the batch to take N from 151.20 to 150.67, and leave Ca at 79.58. Once that's logged, it asks for
another drain. It did so for all 30 plans that were followed in a row, which drained 161 L. At no
point was anything `OVER`, or a dose due without the ceiling.

It's uncommon. About 2,500 generated plans had a dose, and 12 of them led to such a tank. In one, the
next plan drained 0.52 L of 4.02 L and then gave no dose.

### For the owner to decide
These follow the written rules or limits, but could hurt a grower. They use the sample notebook.

1. **Should a level far above the fill level be questioned?** `water to 400 L`, typed for 40 L, gets
   9,266 marks each of Part A and Part B with no warning, though the `tank` entry says 40 L. In the
   real tank that's 1,417 ppm of N. Likewise `evaporate to 4 L`, `drain 3 L` and `water to 40 L` after
   a fresh batch get 747 marks, the overdose for which `water to 4 L` is now refused.
2. **Should a liquid's density have a narrower range, now that `--weigh` has her pour by it?**
   `density 1120 g per 100 mL` on Part A shows 595.8 g for 59.5 g. Pouring that gives 599 ppm of K
   against a ceiling of 220, while the report says 178.03. `density 112 g/L` is accepted too, and
   shows 5.9 g, though the recipe puts 180 g of powder in that liter.
3. **Should a part that keeps coming to 0 marks be made up later?** Take Fe off the blend, and give it
   as 0.04 mL/L of a bottle with `Fe 5%` and `density 1.2 g/mL`. After a fresh batch and 30 rounds of
   `drain 4 L`, `water to 40 L` and the suggested dose, Fe has fallen from 2.37 to 0.10 ppm.
4. **Should a plan leave a tank that needs no second plan?** With `4 mL/L Part B` in the mix and
   `dose 104 mL Part A` added, the plan drains 1.1 L. Once that's logged, `--change` drains 1 L more.
   Unlike in the bug, the K ceiling does stop a dose here, but of just one mark each of A and B.
5. **Should a nutrient that's far above a fresh batch be marked, even with no ceiling?** A fresh batch
   and `dose 200 g Epsom salt` has 523 ppm of Mg for the usual 38, and gets `No drain is needed.`
6. **Should a very small weight say to use the syringe?** With 0.01 mL marks and `--for 0.25L`, Cal-Mag
   shows 0.1 g, and its line to log counts 0.184 g.

Already settled by the owner, and still so: a weighed liquid with no density adds no volume. 1 kg of
one with `N 0.2%` in 10 L, then `drain 9 L` and `water to 10 L`, shows 20.00 ppm, and 36.36 with a
density of 1 g/mL.

## 2027-01-07, a second review, at 40046f8
One more bug, which cuts a dose and drains a tank for nothing. The code hasn't changed since the
review above, so its bug and questions still stand.

### What was tried
- One notebook written 2,000 ways, with every name of a unit and form of a label, weights for
  volumes, and oxides for elements. All gave the same reports with `--change`, `--for` and `--weigh`.
- 29 odd spaces and signs, each put at every place in the sample notebook's entries. Each was refused
  or left the report as it was, except that a Unicode space at either end of a name is printed.
- 12 runs of 100 rounds, each a drain, a top-up and the suggested dose, with fine and coarse syringes.
  Also ceilings on a part that comes to 0 marks, which is how the bug showed.
- Links, a folder, an empty file, UTF-16 and Latin-1, a slow pipe, closed input and output, odd file
  names, repeated options and 5,000-digit numbers. None crashed it.
- 300,000 log lines (0.4 s), a chain of 79 concentrates that each hold some of the last (0.6 s), and
  ten years of drains in gallons and doses in teaspoons and grams, with 8 ceilings (5 s to plan).

### Bug: a ceiling cuts a dose that has none of its nutrient, and `--change` drains for it
The first two doses are the tool's own. The last is one mark of Iron, added by hand after a drain.
Nothing is ever `OVER`.

```
tank 40 L marked every 1 L
syringe 10 mL marked every 1 mL
ceiling Fe 3.5 ppm
bottle Grow
  N 30 g/L
bottle Iron
  Fe 60 g/L
mix
  5 mL/L Grow
  0.05 mL/L Iron
water 40 L
dose 200 mL Grow
dose 2 mL Iron
drain 15 L
water to 40 L
dose 1 mL Iron
```

**The right answer** is 73 marks of Grow and 0 of Iron, and with `--change`, `No drain is needed.`
That's the whole dose for the 14.6 L that are unfed, as the tool prints once the `ceiling` line is
deleted. It adds no Fe, which goes from 3.38 to 3.37 ppm. README.md says that a dose "feeds as much
as fits under the ceiling", and that `--change` gives the least to drain.

**What it did.** It gives 7 marks of Grow and 0 of Iron, and says `The Fe ceiling cuts it down from
14.6 L.` That leaves N at 99.26 ppm for 148.51. `--change` says `Drain 27 L, down to the 13 L mark.`,
which is two thirds of a good tank. Yet logging each cut dose and running again gives all 73 marks
of Grow, in ten runs, with no drain. With `ceiling Fe 3.39 ppm`, still not `OVER`, it says `No dose:
the Fe ceiling leaves too little room.`

Unlike in the first review's bug, a real dose is due here. It takes a part that comes to 0 marks,
with its nutrient near the ceiling. It didn't arise in 1,200 rounds with this mix and others like it
that had only the tool's own doses, and ceilings at or above a fresh batch.

### For the owner to decide
These follow the written rules or limits, but could hurt a grower. They go on from the list above,
and all but the first use the sample notebook.

7. **Should two parts that are hard to measure be able to overfeed a third?** Rounding N, P and K to
   whole marks was meant to stop that. Take 1 mL marks, no ceilings, and a mix of 3 mL/L of `N 50 g/L`,
   0.25 mL/L of `P 160 g/L` and 0.45 mL/L of `K 250 g/L`. After a fresh 40 L batch, repeat `drain 2 L`,
   `water to 40 L` and the suggested dose. N climbs from 149 ppm to 185 in 15 rounds and 200 in 45,
   with no warning and nothing else added. With 0.1 mL marks it stays at 150.
8. **Should indented lines under a commented-out heading be refused?** They join the entry above, even
   across a blank line. Put `# bottle Iron` and an indented `Fe 5%` above Part A, and Cal-Mag gets that
   iron: the Fe ceiling cuts a fresh batch's dose to a tenth. Put `# bottle pH Down` and an indented
   `density 1.6 g/mL` above `mix`, and `--weigh` shows 320.0 g for 200 mL of Part B. If that's really
   1.07 g/mL, pouring it gives 199 ppm of N against a ceiling of 180.
9. **Should the factor for a well-known oxide be questioned if it's far off?** `oxide K2O is 0.08301 K`
   is accepted. A fresh batch and `dose 10 g Lettuce blend` then shows 25.13 ppm of K. It's really
   251.33, which is over the ceiling of 220.
10. **Should `drain all` empty a tank that has dried out?** If she scrubs it out, and logs `evaporate
    all`, `drain all` and `water 40 L` after a fresh batch, her plain water shows 155.82 ppm of N and
    gets no dose. The report doesn't say that the drain removed nothing.
