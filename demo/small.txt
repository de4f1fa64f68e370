[nights]                         # the time that you have to cook
Monday: 20 min
Tuesday: 45 min
Wednesday: 30 min

[ingredients]                    # the size and price of one package
cream: 300 g for 2.40, lasts 1 day
cabbage: 900 g for 1.80
bacon: 200 g for 2.00
spinach: 250 g for 1.50
pasta: 1 kg for 1.50, keeps
peanuts: 200 g for 0.50

[pantry]                         # what you have already
spinach: 150 g, use by Monday

[exclude]                        # what must never be served
peanuts

[recipe Creamy pasta: 20 min]    # amounts for the whole family
pasta: 400 g
cream: 200 g
spinach: 100 g

[recipe Cabbage soup: 40 min]
cabbage: 450 g
cream: 100 g

[recipe Bacon and cabbage: 25 min]
cabbage: 450 g
bacon: 150 g

[recipe Carbonara: 20 min]
pasta: 400 g
bacon: 100 g
cream: 100 g

[recipe Peanut noodles: 10 min]
pasta: 400 g
peanuts: 100 g
