Pairings scored: 18,508,166. A score is spend + 3 x waste, and lower is better.

== Choice 1: spend 37.20, waste 18.44, score 92.52 ==

Dinners
  Monday     Cabbage and egg noodles    20 of 25 min
  Tuesday    Leek and potato soup       40 of 40 min
  Wednesday  Creamy mushroom pasta      20 of 20 min
  Thursday   Carrot and coriander soup  35 of 35 min
  Friday     Beef tacos with slaw       25 of 25 min
  Saturday   Stuffed cabbage            80 of 90 min
  Sunday     Falafel wraps              30 of 60 min

Buy before Monday: 15.00
  eggs          1 x 360 g  1.90
  cream         1 x 300 g  1.90
  yogurt        1 x 500 g  1.40
  carrots      1 x 1000 g  0.90
  leeks         1 x 500 g  1.50
  mushrooms     1 x 400 g  1.60
  coriander      1 x 30 g  0.70
  potatoes     1 x 2000 g  1.80
  noodles       1 x 600 g  1.90
  red lentils   1 x 500 g  1.40

Buy before Friday: 22.20
  beef mince  1 x 500 g   4.80
  passata     1 x 700 g   1.20
  chickpeas   1 x 480 g   1.40
  cabbage     1 x 900 g   1.30
  tortillas   1 x 480 g   1.50
  parmesan    1 x 500 g  12.00

Throw out
  after Saturday  parmesan  211 g

What will remain, in grams
               stock  bought  used  thrown  left
  eggs             0     360   240       0   120  spoils, worth 0.64
  cream          150     300   350       0   100  spoils, worth 0.64
  passata          0     700   350       0   350  spoils, worth 0.60
  cabbage        700     900  1450       0   150  spoils, worth 0.22
  carrots          0    1000   900       0   100  spoils, worth 0.09
  parmesan       400     500   223     211   466  spoils, worth 16.25
  onions         600       0     0       0   600  keeps
  potatoes         0    2000   600       0  1400  keeps
  pasta          500       0   400       0   100  keeps
  rice           800       0   150       0   650  keeps
  noodles          0     600   300       0   300  keeps
  red lentils      0     500   100       0   400  keeps
  beef mince       0     500   500       0     0  finished
  yogurt           0     500   500       0     0  finished
  chickpeas        0     480   480       0     0  finished
  leeks            0     500   500       0     0  finished
  mushrooms        0     400   400       0     0  finished
  coriander        0      30    30       0     0  finished
  tortillas        0     480   480       0     0  finished

== Choice 2: spend 38.95, waste 17.95, score 92.80 ==

Dinners
  Monday     Shakshuka                  25 of 25 min
  Tuesday    Leek and potato soup       40 of 40 min
  Wednesday  Quesadillas                15 of 20 min
  Thursday   Sausages and mash          35 of 35 min
  Friday     Spinach and feta frittata  25 of 25 min
  Saturday   Baked pasta                45 of 90 min
  Sunday     Falafel wraps              30 of 60 min

Buy before Monday: 18.95
  sausages    1 x 400 g  3.20
  eggs        1 x 360 g  1.90
  feta        1 x 200 g  1.95
  passata     1 x 700 g  1.20
  leeks       1 x 500 g  1.50
  peppers     1 x 450 g  1.80
  coriander    1 x 30 g  0.70
  tortillas   1 x 480 g  1.50
  cheddar     1 x 400 g  3.40
  potatoes   1 x 2000 g  1.80

Buy before Friday: 20.00
  eggs        1 x 360 g   1.90
  yogurt      1 x 500 g   1.40
  mozzarella  1 x 250 g   1.80
  chickpeas   1 x 480 g   1.40
  spinach     1 x 250 g   1.50
  parmesan    1 x 500 g  12.00

Throw out
  after Saturday  parmesan  237 g

What will remain, in grams
              stock  bought  used  thrown  left
  yogurt          0     500   250       0   250  spoils, worth 0.70
  cabbage       700       0   450       0   250  spoils, worth 0.37
  parmesan      400     500   197     237   466  spoils, worth 16.88
  cheddar         0     400   200       0   200  keeps
  onions        600       0   150       0   450  keeps
  pasta         500       0   400       0   100  keeps
  rice          800       0     0       0   800  keeps
  sausages        0     400   400       0     0  finished
  eggs            0     720   720       0     0  finished
  cream         150       0   150       0     0  finished
  feta            0     200   200       0     0  finished
  mozzarella      0     250   250       0     0  finished
  passata         0     700   700       0     0  finished
  chickpeas       0     480   480       0     0  finished
  leeks           0     500   500       0     0  finished
  peppers         0     450   450       0     0  finished
  spinach         0     250   250       0     0  finished
  coriander       0      30    30       0     0  finished
  tortillas       0     480   480       0     0  finished
  potatoes        0    2000  2000       0     0  finished

== Choice 3: spend 38.75, waste 18.21, score 93.38 ==

Dinners
  Monday     Shakshuka                  25 of 25 min
  Tuesday    Leek and potato soup       40 of 40 min
  Wednesday  Quesadillas                15 of 20 min
  Thursday   Falafel wraps              30 of 35 min
  Friday     Spinach and feta frittata  25 of 25 min
  Saturday   Baked pasta                45 of 90 min
  Sunday     Carrot and coriander soup  35 of 60 min

Buy before Monday: 18.55
  eggs        1 x 360 g  1.90
  yogurt      1 x 500 g  1.40
  feta        1 x 200 g  1.95
  passata     1 x 700 g  1.20
  chickpeas   1 x 480 g  1.40
  leeks       1 x 500 g  1.50
  peppers     1 x 450 g  1.80
  coriander    1 x 30 g  0.70
  tortillas   1 x 480 g  1.50
  cheddar     1 x 400 g  3.40
  potatoes   1 x 2000 g  1.80

Buy before Friday: 20.20
  eggs          1 x 360 g   1.90
  mozzarella    1 x 250 g   1.80
  carrots      1 x 1000 g   0.90
  spinach       1 x 250 g   1.50
  coriander      1 x 30 g   0.70
  red lentils   1 x 500 g   1.40
  parmesan      1 x 500 g  12.00

Throw out
  after Saturday  parmesan  219 g

What will remain, in grams
               stock  bought  used  thrown  left
  yogurt           0     500   375       0   125  spoils, worth 0.35
  cabbage        700       0   150       0   550  spoils, worth 0.80
  carrots          0    1000   700       0   300  spoils, worth 0.27
  coriander        0      60    45       0    15  spoils, worth 0.35
  parmesan       400     500   215     219   466  spoils, worth 16.44
  cheddar          0     400   200       0   200  keeps
  onions         600       0     0       0   600  keeps
  potatoes         0    2000  1000       0  1000  keeps
  pasta          500       0   400       0   100  keeps
  rice           800       0     0       0   800  keeps
  red lentils      0     500   100       0   400  keeps
  eggs             0     720   720       0     0  finished
  cream          150       0   150       0     0  finished
  feta             0     200   200       0     0  finished
  mozzarella       0     250   250       0     0  finished
  passata          0     700   700       0     0  finished
  chickpeas        0     480   480       0     0  finished
  leeks            0     500   500       0     0  finished
  peppers          0     450   450       0     0  finished
  spinach          0     250   250       0     0  finished
  tortillas        0     480   480       0     0  finished
