Pairings scored: 31,527,681. A score is spend + 3 x waste, and lower is better.

== Choice 1: spend 37.50, waste 21.30, score 101.40 ==

Dinners
  Monday     Egg fried rice        20 of 25 min
  Tuesday    Leek and potato soup  40 of 40 min
  Wednesday  out
  Thursday   Sausages and mash     35 of 35 min
  Friday     1 Egg fried rice      20 of 25 min
  Saturday   1 Minestrone          40 of 90 min
  Sunday     Minestrone            40 of 60 min

Buy before Monday: 22.90
  sausages      1 x 400 g   3.20
  eggs          1 x 360 g   1.90
  carrots      1 x 1000 g   0.90
  leeks         1 x 500 g   1.50
  potatoes     1 x 2000 g   1.80
  frozen peas   1 x 900 g   1.60
  parmesan      1 x 500 g  12.00

Buy before Friday: 14.60
  passata    1 x 700 g   1.20
  chickpeas  1 x 480 g   1.40
  parmesan   1 x 500 g  12.00

Throw out
  after Saturday  parmesan  400 g

What will remain, in grams
               stock  bought  used  thrown  left
  carrots          0    1000   800       0   200  spoils, worth 0.18
  parmesan         0    1000   120     400   480  spoils, worth 21.12
  onions         600       0   150       0   450  keeps
  potatoes         0    2000  1600       0   400  keeps
  frozen peas      0     900   400       0   500  keeps
  pasta          500       0   300       0   200  keeps
  rice           800       0   600       0   200  keeps
  sausages         0     400   400       0     0  finished
  eggs             0     360   360       0     0  finished
  cream          150       0   150       0     0  finished
  passata          0     700   700       0     0  finished
  chickpeas        0     480   480       0     0  finished
  cabbage        700       0   700       0     0  finished
  leeks            0     500   500       0     0  finished

== Choice 2: spend 37.50, waste 21.30, score 101.40 ==

Dinners
  Monday     1 Egg fried rice      20 of 25 min
  Tuesday    Leek and potato soup  40 of 40 min
  Wednesday  out
  Thursday   1 Sausages and mash   35 of 35 min
  Friday     Egg fried rice        20 of 25 min
  Saturday   1 Minestrone          40 of 90 min
  Sunday     Minestrone            40 of 60 min

Buy before Monday: 22.90
  sausages      1 x 400 g   3.20
  eggs          1 x 360 g   1.90
  carrots      1 x 1000 g   0.90
  leeks         1 x 500 g   1.50
  potatoes     1 x 2000 g   1.80
  frozen peas   1 x 900 g   1.60
  parmesan      1 x 500 g  12.00

Buy before Friday: 14.60
  passata    1 x 700 g   1.20
  chickpeas  1 x 480 g   1.40
  parmesan   1 x 500 g  12.00

Throw out
  after Saturday  parmesan  400 g

What will remain, in grams
               stock  bought  used  thrown  left
  carrots          0    1000   800       0   200  spoils, worth 0.18
  parmesan         0    1000   120     400   480  spoils, worth 21.12
  onions         600       0   150       0   450  keeps
  potatoes         0    2000  1600       0   400  keeps
  frozen peas      0     900   400       0   500  keeps
  pasta          500       0   300       0   200  keeps
  rice           800       0   600       0   200  keeps
  sausages         0     400   400       0     0  finished
  eggs             0     360   360       0     0  finished
  cream          150       0   150       0     0  finished
  passata          0     700   700       0     0  finished
  chickpeas        0     480   480       0     0  finished
  cabbage        700       0   700       0     0  finished
  leeks            0     500   500       0     0  finished

== Choice 3: spend 37.50, waste 21.30, score 101.40 ==

Dinners
  Monday     Egg fried rice          20 of 25 min
  Tuesday    1 Leek and potato soup  40 of 40 min
  Wednesday  out
  Thursday   1 Sausages and mash     35 of 35 min
  Friday     1 Egg fried rice        20 of 25 min
  Saturday   1 Minestrone            40 of 90 min
  Sunday     Minestrone              40 of 60 min

Buy before Monday: 22.90
  sausages      1 x 400 g   3.20
  eggs          1 x 360 g   1.90
  carrots      1 x 1000 g   0.90
  leeks         1 x 500 g   1.50
  potatoes     1 x 2000 g   1.80
  frozen peas   1 x 900 g   1.60
  parmesan      1 x 500 g  12.00

Buy before Friday: 14.60
  passata    1 x 700 g   1.20
  chickpeas  1 x 480 g   1.40
  parmesan   1 x 500 g  12.00

Throw out
  after Saturday  parmesan  400 g

What will remain, in grams
               stock  bought  used  thrown  left
  carrots          0    1000   800       0   200  spoils, worth 0.18
  parmesan         0    1000   120     400   480  spoils, worth 21.12
  onions         600       0   150       0   450  keeps
  potatoes         0    2000  1600       0   400  keeps
  frozen peas      0     900   400       0   500  keeps
  pasta          500       0   300       0   200  keeps
  rice           800       0   600       0   200  keeps
  sausages         0     400   400       0     0  finished
  eggs             0     360   360       0     0  finished
  cream          150       0   150       0     0  finished
  passata          0     700   700       0     0  finished
  chickpeas        0     480   480       0     0  finished
  cabbage        700       0   700       0     0  finished
  leeks            0     500   500       0     0  finished
