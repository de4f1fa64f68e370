Pairings scored: 18,471,666. A score is spend + 3 x waste, and lower is better.

== Choice 1: spend 38.95, waste 19.31, score 96.88 ==

Dinners
  Monday     Shakshuka                  25 of 25 min
  Tuesday    Leek and potato soup       40 of 40 min
  Wednesday  Quesadillas                15 of 20 min
  Thursday   Sausages and mash          35 of 35 min
  Friday     Spinach and feta frittata  25 of 25 min
  Saturday   Baked pasta                45 of 90 min
  Sunday     Falafel wraps              30 of 60 min

Buy before Monday: 18.95
  sausages    1 x 400 g  3.20
  eggs        1 x 360 g  1.90
  feta        1 x 200 g  1.95
  passata     1 x 700 g  1.20
  leeks       1 x 500 g  1.50
  peppers     1 x 450 g  1.80
  coriander    1 x 30 g  0.70
  tortillas   1 x 480 g  1.50
  cheddar     1 x 400 g  3.40
  potatoes   1 x 2000 g  1.80

Buy before Friday: 20.00
  eggs        1 x 360 g   1.90
  yogurt      1 x 500 g   1.40
  mozzarella  1 x 250 g   1.80
  chickpeas   1 x 480 g   1.40
  spinach     1 x 250 g   1.50
  parmesan    1 x 500 g  12.00

Throw out
  after Saturday  parmesan  280 g

What will remain, in grams
              stock  bought  used  thrown  left
  yogurt          0     500   250       0   250  spoils, worth 0.70
  cabbage       700       0   450       0   250  spoils, worth 0.37
  parmesan      400     500   140     280   480  spoils, worth 18.24
  cheddar         0     400   200       0   200  keeps
  onions        600       0   150       0   450  keeps
  pasta         500       0   400       0   100  keeps
  rice          800       0     0       0   800  keeps
  sausages        0     400   400       0     0  finished
  eggs            0     720   720       0     0  finished
  cream         150       0   150       0     0  finished
  feta            0     200   200       0     0  finished
  mozzarella      0     250   250       0     0  finished
  passata         0     700   700       0     0  finished
  chickpeas       0     480   480       0     0  finished
  leeks           0     500   500       0     0  finished
  peppers         0     450   450       0     0  finished
  spinach         0     250   250       0     0  finished
  coriander       0      30    30       0     0  finished
  tortillas       0     480   480       0     0  finished
  potatoes        0    2000  2000       0     0  finished

== Choice 2: spend 40.05, waste 19.16, score 97.53 ==

Dinners
  Monday     Tofu stir-fry              20 of 25 min
  Tuesday    Colcannon with bacon       40 of 40 min
  Wednesday  Creamy mushroom pasta      20 of 20 min
  Thursday   Spinach and feta frittata  25 of 35 min
  Friday     Shakshuka                  25 of 25 min
  Saturday   Baked pasta                45 of 90 min
  Sunday     Leek and potato soup       40 of 60 min

Buy before Monday: 20.15
  bacon       1 x 200 g  2.50
  tofu        1 x 400 g  2.20
  eggs        1 x 360 g  1.90
  cream       1 x 300 g  1.90
  feta        1 x 200 g  1.95
  broccoli    1 x 400 g  1.10
  mushrooms   1 x 400 g  1.60
  peppers     1 x 450 g  1.80
  spinach     1 x 250 g  1.50
  potatoes   1 x 2000 g  1.80
  noodles     1 x 600 g  1.90

Buy before Friday: 19.90
  eggs         1 x 360 g   1.90
  mozzarella   1 x 250 g   1.80
  passata      1 x 700 g   1.20
  leeks        1 x 500 g   1.50
  pasta       1 x 1000 g   1.50
  parmesan     1 x 500 g  12.00

Throw out
  after Saturday  broccoli  200 g
  after Saturday  parmesan  280 g

What will remain, in grams
              stock  bought  used  thrown  left
  cabbage       700       0   450       0   250  spoils, worth 0.37
  broccoli        0     400   200     200     0  spoils, worth 0.55
  parmesan      400     500   140     280   480  spoils, worth 18.24
  onions        600       0     0       0   600  keeps
  pasta         500    1000   800       0   700  keeps
  rice          800       0     0       0   800  keeps
  noodles         0     600   300       0   300  keeps
  bacon           0     200   200       0     0  finished
  tofu            0     400   400       0     0  finished
  eggs            0     720   720       0     0  finished
  cream         150     300   450       0     0  finished
  feta            0     200   200       0     0  finished
  mozzarella      0     250   250       0     0  finished
  passata         0     700   700       0     0  finished
  leeks           0     500   500       0     0  finished
  mushrooms       0     400   400       0     0  finished
  peppers         0     450   450       0     0  finished
  spinach         0     250   250       0     0  finished
  potatoes        0    2000  2000       0     0  finished

== Choice 3: spend 38.90, waste 19.58, score 97.64 ==

Dinners
  Monday     Quesadillas                15 of 25 min
  Tuesday    Mushroom risotto           40 of 40 min
  Wednesday  Creamy mushroom pasta      20 of 20 min
  Thursday   Carrot and coriander soup  35 of 35 min
  Friday     Chicken fajitas            25 of 25 min
  Saturday   Chicken and leek pie       70 of 90 min
  Sunday     Colcannon with bacon       40 of 60 min

Buy before Monday: 17.70
  cream         1 x 300 g  1.90
  yogurt        1 x 500 g  1.40
  carrots      1 x 1000 g  0.90
  leeks         1 x 500 g  1.50
  mushrooms     2 x 400 g  3.20
  peppers       1 x 450 g  1.80
  coriander      1 x 30 g  0.70
  tortillas     1 x 480 g  1.50
  cheddar       1 x 400 g  3.40
  red lentils   1 x 500 g  1.40

Buy before Friday: 21.20
  bacon            1 x 200 g   2.50
  chicken thighs   1 x 600 g   4.90
  potatoes        1 x 2000 g   1.80
  parmesan         1 x 500 g  12.00

Throw out
  after Saturday  parmesan  280 g

What will remain, in grams
                  stock  bought  used  thrown  left
  yogurt              0     500   250       0   250  spoils, worth 0.70
  cabbage           700       0   450       0   250  spoils, worth 0.37
  carrots             0    1000   700       0   300  spoils, worth 0.27
  parmesan          400     500   140     280   480  spoils, worth 18.24
  cheddar             0     400   280       0   120  keeps
  onions            600       0   150       0   450  keeps
  potatoes            0    2000  1800       0   200  keeps
  pasta             500       0   400       0   100  keeps
  rice              800       0   300       0   500  keeps
  red lentils         0     500   100       0   400  keeps
  bacon               0     200   200       0     0  finished
  chicken thighs      0     600   600       0     0  finished
  cream             150     300   450       0     0  finished
  leeks               0     500   500       0     0  finished
  mushrooms           0     800   800       0     0  finished
  peppers             0     450   450       0     0  finished
  coriander           0      30    30       0     0  finished
  tortillas           0     480   480       0     0  finished
