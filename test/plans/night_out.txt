Pairings scored: 3,960,424. A score is spend + 3 x waste, and lower is better.

== Choice 1: spend 46.85, waste 21.61, score 111.68 ==

Dinners
  Monday     Shakshuka                  25 of 25 min
  Tuesday    Leek and potato soup       40 of 40 min
  Wednesday  out
  Thursday   Creamy mushroom pasta      20 of 35 min
  Friday     Spinach and feta frittata  25 of 25 min
  Saturday   Baked pasta                45 of 90 min
  Sunday     Colcannon with bacon       40 of 60 min

Buy before Monday: 25.65
  eggs        1 x 360 g   1.90
  cream       1 x 300 g   1.90
  feta        1 x 200 g   1.95
  passata     1 x 700 g   1.20
  leeks       1 x 500 g   1.50
  mushrooms   1 x 400 g   1.60
  peppers     1 x 450 g   1.80
  potatoes   1 x 2000 g   1.80
  parmesan    1 x 500 g  12.00

Buy before Friday: 21.20
  bacon        1 x 200 g   2.50
  eggs         1 x 360 g   1.90
  mozzarella   1 x 250 g   1.80
  spinach      1 x 250 g   1.50
  pasta       1 x 1000 g   1.50
  parmesan     1 x 500 g  12.00

Throw out
  after Saturday  peppers   150 g
  after Saturday  parmesan  375 g

What will remain, in grams
              stock  bought  used  thrown  left
  cabbage       700       0   450       0   250  spoils, worth 0.37
  peppers         0     450   300     150     0  spoils, worth 0.60
  parmesan        0    1000   140     375   485  spoils, worth 20.64
  onions        600       0     0       0   600  keeps
  pasta         500    1000   800       0   700  keeps
  rice          800       0     0       0   800  keeps
  bacon           0     200   200       0     0  finished
  eggs            0     720   720       0     0  finished
  cream         150     300   450       0     0  finished
  feta            0     200   200       0     0  finished
  mozzarella      0     250   250       0     0  finished
  passata         0     700   700       0     0  finished
  leeks           0     500   500       0     0  finished
  mushrooms       0     400   400       0     0  finished
  spinach         0     250   250       0     0  finished
  potatoes        0    2000  2000       0     0  finished

== Choice 2: spend 47.25, waste 22.14, score 113.67 ==

Dinners
  Monday     Spinach and feta frittata   25 of 25 min
  Tuesday    Leek and potato soup        40 of 40 min
  Wednesday  out
  Thursday   Chickpea and spinach curry  30 of 35 min
  Friday     Shakshuka                   25 of 25 min
  Saturday   Baked pasta                 45 of 90 min
  Sunday     Red lentil dal              35 of 60 min

Buy before Monday: 25.65
  eggs           1 x 360 g   1.90
  feta           1 x 200 g   1.95
  coconut milk   1 x 400 g   1.30
  chickpeas      1 x 480 g   1.40
  leeks          1 x 500 g   1.50
  spinach        1 x 250 g   1.50
  potatoes      1 x 2000 g   1.80
  curry paste    1 x 280 g   2.30
  parmesan       1 x 500 g  12.00

Buy before Friday: 21.60
  eggs         1 x 360 g   1.90
  mozzarella   1 x 250 g   1.80
  passata      1 x 700 g   1.20
  peppers      1 x 450 g   1.80
  spinach      1 x 250 g   1.50
  red lentils  1 x 500 g   1.40
  parmesan     1 x 500 g  12.00

Throw out
  after Saturday  parmesan  380 g

What will remain, in grams
                stock  bought  used  thrown  left
  cabbage         700       0     0       0   700  spoils, worth 1.02
  peppers           0     450   300       0   150  spoils, worth 0.60
  parmesan          0    1000   145     380   475  spoils, worth 20.52
  onions          600       0   150       0   450  keeps
  potatoes          0    2000  1000       0  1000  keeps
  pasta           500       0   400       0   100  keeps
  rice            800       0   600       0   200  keeps
  red lentils       0     500   250       0   250  keeps
  curry paste       0     280    70       0   210  keeps
  eggs              0     720   720       0     0  finished
  cream           150       0   150       0     0  finished
  feta              0     200   200       0     0  finished
  mozzarella        0     250   250       0     0  finished
  coconut milk      0     400   400       0     0  finished
  passata           0     700   700       0     0  finished
  chickpeas         0     480   480       0     0  finished
  leeks             0     500   500       0     0  finished
  spinach           0     500   500       0     0  finished

== Choice 3: spend 46.25, waste 22.50, score 113.75 ==

Dinners
  Monday     Shakshuka                  25 of 25 min
  Tuesday    Leek and potato soup       40 of 40 min
  Wednesday  out
  Thursday   Red lentil dal             35 of 35 min
  Friday     Creamy mushroom pasta      20 of 25 min
  Saturday   Spinach and feta frittata  25 of 90 min
  Sunday     Colcannon with bacon       40 of 60 min

Buy before Monday: 26.35
  eggs           1 x 360 g   1.90
  feta           1 x 200 g   1.95
  coconut milk   1 x 400 g   1.30
  passata        1 x 700 g   1.20
  leeks          1 x 500 g   1.50
  peppers        1 x 450 g   1.80
  spinach        1 x 250 g   1.50
  potatoes      1 x 2000 g   1.80
  red lentils    1 x 500 g   1.40
  parmesan       1 x 500 g  12.00

Buy before Friday: 19.90
  bacon      1 x 200 g   2.50
  eggs       1 x 360 g   1.90
  cream      1 x 300 g   1.90
  mushrooms  1 x 400 g   1.60
  parmesan   1 x 500 g  12.00

Throw out
  after Saturday  passata   350 g
  after Saturday  peppers   150 g
  after Saturday  parmesan  360 g

What will remain, in grams
                stock  bought  used  thrown  left
  coconut milk      0     400   200       0   200  spoils, worth 0.65
  passata           0     700   350     350     0  spoils, worth 0.60
  cabbage         700       0   450       0   250  spoils, worth 0.37
  peppers           0     450   300     150     0  spoils, worth 0.60
  parmesan          0    1000   155     360   485  spoils, worth 20.28
  onions          600       0   150       0   450  keeps
  pasta           500       0   400       0   100  keeps
  rice            800       0   300       0   500  keeps
  red lentils       0     500   250       0   250  keeps
  bacon             0     200   200       0     0  finished
  eggs              0     720   720       0     0  finished
  cream           150     300   450       0     0  finished
  feta              0     200   200       0     0  finished
  leeks             0     500   500       0     0  finished
  mushrooms         0     400   400       0     0  finished
  spinach           0     250   250       0     0  finished
  potatoes          0    2000  2000       0     0  finished
