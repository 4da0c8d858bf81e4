# A sample notebook. Copy it, and put in the numbers from your own labels.

tank 40 L marked every 1 L
syringe 10 mL marked every 0.2 mL

oxide P2O5 is 0.4364 P
oxide K2O is 0.8301 K

ceiling N 180 ppm
ceiling K 220 ppm
ceiling Fe 4 ppm

powder Lettuce blend
  N 8%
  P2O5 15%
  K2O 36%
  Fe 0.4%

powder Calcium nitrate
  N 15.5%
  Ca 19%

powder Epsom salt
  Mg 9.8%
  S 12.9%

bottle Cal-Mag
  density 1.15 g/mL  # needed, since the label is by weight and a syringe isn't
  N 2%
  Ca 3.2%
  Mg 1.2%

concentrate Part A
  120 g Lettuce blend
  60 g Epsom salt
  makes 1 L

concentrate Part B
  1 lb Calcium nitrate
  makes 1 gal

mix
  5 mL/L Part A
  5 mL/L Part B
  1/2 tsp/gal Cal-Mag

2027-01-01 water 40 L
2027-01-01 dose 200 mL Part A
2027-01-01 dose 200 mL Part B
2027-01-01 dose 5 tsp Cal-Mag
2027-01-04 water to 40 L
2027-01-07 evaporate to 37 L
2027-01-07 drain 10 L
2027-01-07 water to 40 L
