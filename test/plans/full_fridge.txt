Pairings scored: 76,280,000. A score is spend + 3 x waste, and lower is better.

== Choice 1: spend 15.10, waste 20.27, score 75.91 ==

Dinners
  Monday     15 Tofu stir-fry            20 of 25 min
  Tuesday    7 Tofu stir-fry             20 of 40 min
  Wednesday  11 Tofu stir-fry            20 of 20 min
  Thursday   10 Creamy mushroom pasta    20 of 35 min
  Friday     Cabbage and egg noodles     20 of 25 min
  Saturday   11 Cabbage and egg noodles  20 of 90 min
  Sunday     10 Cabbage and egg noodles  20 of 60 min

Buy before Monday: 7.20
  mushrooms  1 x 400 g  1.60
  peppers    1 x 450 g  1.80
  noodles    2 x 600 g  3.80

Buy before Friday: 7.90
  eggs      2 x 360 g  3.80
  cabbage   1 x 900 g  1.30
  carrots  1 x 1000 g  0.90
  noodles   1 x 600 g  1.90

Throw out
  after Tuesday    tortillas   960 g
  after Wednesday  eggs       1440 g
  after Wednesday  cream       150 g
  after Thursday   cream      1000 g
  after Thursday   broccoli    600 g

What will remain, in grams
             stock  bought  used  thrown  left
  eggs        1440     720   720    1440     0  spoils, worth 7.60
  cream       1350       0   200    1150     0  spoils, worth 7.29
  cabbage      700     900  1350       0   250  spoils, worth 0.37
  carrots        0    1000   600       0   400  spoils, worth 0.36
  broccoli    1200       0   600     600     0  spoils, worth 1.65
  tortillas    960       0     0     960     0  spoils, worth 3.00
  onions       600       0     0       0   600  keeps
  pasta        500       0   400       0   100  keeps
  rice         800       0     0       0   800  keeps
  tofu        1200       0  1200       0     0  finished
  mushrooms      0     400   400       0     0  finished
  peppers        0     450   450       0     0  finished
  noodles        0    1800  1800       0     0  finished

== Choice 2: spend 15.10, waste 20.27, score 75.91 ==

Dinners
  Monday     8 Tofu stir-fry             20 of 25 min
  Tuesday    13 Tofu stir-fry            20 of 40 min
  Wednesday  7 Tofu stir-fry             20 of 20 min
  Thursday   11 Creamy mushroom pasta    20 of 35 min
  Friday     Cabbage and egg noodles     20 of 25 min
  Saturday   11 Cabbage and egg noodles  20 of 90 min
  Sunday     10 Cabbage and egg noodles  20 of 60 min

Buy before Monday: 7.20
  mushrooms  1 x 400 g  1.60
  peppers    1 x 450 g  1.80
  noodles    2 x 600 g  3.80

Buy before Friday: 7.90
  eggs      2 x 360 g  3.80
  cabbage   1 x 900 g  1.30
  carrots  1 x 1000 g  0.90
  noodles   1 x 600 g  1.90

Throw out
  after Tuesday    tortillas   960 g
  after Wednesday  eggs       1440 g
  after Wednesday  cream       150 g
  after Thursday   cream      1000 g
  after Thursday   broccoli    600 g

What will remain, in grams
             stock  bought  used  thrown  left
  eggs        1440     720   720    1440     0  spoils, worth 7.60
  cream       1350       0   200    1150     0  spoils, worth 7.29
  cabbage      700     900  1350       0   250  spoils, worth 0.37
  carrots        0    1000   600       0   400  spoils, worth 0.36
  broccoli    1200       0   600     600     0  spoils, worth 1.65
  tortillas    960       0     0     960     0  spoils, worth 3.00
  onions       600       0     0       0   600  keeps
  pasta        500       0   400       0   100  keeps
  rice         800       0     0       0   800  keeps
  tofu        1200       0  1200       0     0  finished
  mushrooms      0     400   400       0     0  finished
  peppers        0     450   450       0     0  finished
  noodles        0    1800  1800       0     0  finished

== Choice 3: spend 15.10, waste 20.27, score 75.91 ==

Dinners
  Monday     9 Tofu stir-fry             20 of 25 min
  Tuesday    15 Tofu stir-fry            20 of 40 min
  Wednesday  12 Tofu stir-fry            20 of 20 min
  Thursday   7 Creamy mushroom pasta     20 of 35 min
  Friday     Cabbage and egg noodles     20 of 25 min
  Saturday   11 Cabbage and egg noodles  20 of 90 min
  Sunday     10 Cabbage and egg noodles  20 of 60 min

Buy before Monday: 7.20
  mushrooms  1 x 400 g  1.60
  peppers    1 x 450 g  1.80
  noodles    2 x 600 g  3.80

Buy before Friday: 7.90
  eggs      2 x 360 g  3.80
  cabbage   1 x 900 g  1.30
  carrots  1 x 1000 g  0.90
  noodles   1 x 600 g  1.90

Throw out
  after Tuesday    tortillas   960 g
  after Wednesday  eggs       1440 g
  after Wednesday  cream       150 g
  after Thursday   cream      1000 g
  after Thursday   broccoli    600 g

What will remain, in grams
             stock  bought  used  thrown  left
  eggs        1440     720   720    1440     0  spoils, worth 7.60
  cream       1350       0   200    1150     0  spoils, worth 7.29
  cabbage      700     900  1350       0   250  spoils, worth 0.37
  carrots        0    1000   600       0   400  spoils, worth 0.36
  broccoli    1200       0   600     600     0  spoils, worth 1.65
  tortillas    960       0     0     960     0  spoils, worth 3.00
  onions       600       0     0       0   600  keeps
  pasta        500       0   400       0   100  keeps
  rice         800       0     0       0   800  keeps
  tofu        1200       0  1200       0     0  finished
  mushrooms      0     400   400       0     0  finished
  peppers        0     450   450       0     0  finished
  noodles        0    1800  1800       0     0  finished
