# A family of four's kitchen. Copy this file, and make it yours.

[nights]
Monday: 25 min
Tuesday: 40 min
Wednesday: 20 min
Thursday: 35 min
Friday: 25 min
Saturday: 90 min
Sunday: 60 min

[pantry]
cream: 150 g, use by Wednesday
cabbage: 700 g
onions: 600 g
pasta: 500 g
rice: 0.8 kg

[exclude]
peanuts

# The size and price of one package. Leftovers spoil, unless the line ends with "keeps".
# "lasts" says how long a package is good for once it's open.
[ingredients]
bacon: 200 g for 2.50, lasts 7 days
beef mince: 500 g for 4.80, lasts 2 days
chicken thighs: 600 g for 4.90, lasts 2 days
sausages: 400 g for 3.20, lasts 2 days
salmon: 240 g for 4.50, lasts 2 days
tofu: 400 g for 2.20, lasts 4 days
eggs: 360 g for 1.90, lasts 21 days
cream: 300 g for 1.90, lasts 4 days
yogurt: 500 g for 1.40, lasts 5 days
feta: 200 g for 1.95, lasts 5 days
mozzarella: 250 g for 1.80, lasts 3 days
coconut milk: 400 g for 1.30, lasts 3 days
passata: 700 g for 1.20, lasts 5 days
chickpeas: 480 g for 1.40, lasts 3 days
cabbage: 900 g for 1.30, lasts 10 days
carrots: 1 kg for 0.90, lasts 21 days
broccoli: 400 g for 1.10, lasts 5 days
leeks: 500 g for 1.50, lasts 7 days
mushrooms: 400 g for 1.60, lasts 4 days
peppers: 450 g for 1.80, lasts 5 days
spinach: 250 g for 1.50, lasts 3 days
coriander: 30 g for 0.70, lasts 5 days
tortillas: 480 g for 1.50, lasts 7 days
cheddar: 400 g for 3.40, keeps
onions: 1 kg for 1.10, keeps
potatoes: 2 kg for 1.80, keeps
frozen peas: 900 g for 1.60, keeps
pasta: 1 kg for 1.50, keeps
rice: 1 kg for 1.80, keeps
noodles: 600 g for 1.90, keeps
red lentils: 500 g for 1.40, keeps
curry paste: 280 g for 2.30, keeps
peanuts: 200 g for 1.20, keeps

[recipe Colcannon with bacon: 40 min]
potatoes: 1000 g
cabbage: 450 g
bacon: 200 g
cream: 100 g

[recipe Creamy mushroom pasta: 20 min]
pasta: 400 g
mushrooms: 400 g
cream: 200 g

[recipe Cabbage and egg noodles: 20 min]
noodles: 300 g
cabbage: 450 g
eggs: 240 g
carrots: 200 g

[recipe Leek and potato soup: 40 min]
leeks: 500 g
potatoes: 600 g
cream: 150 g

[recipe Spaghetti bolognese: 50 min]
pasta: 400 g
beef mince: 500 g
passata: 350 g
carrots: 200 g
onions: 150 g

[recipe Chickpea and spinach curry: 30 min]
chickpeas: 480 g
spinach: 125 g
coconut milk: 200 g
curry paste: 70 g
rice: 300 g

[recipe Chicken curry: 45 min]
chicken thighs: 600 g
yogurt: 250 g
passata: 350 g
curry paste: 70 g
rice: 300 g
coriander: 15 g

[recipe Red lentil dal: 35 min]
red lentils: 250 g
coconut milk: 200 g
spinach: 125 g
onions: 150 g
rice: 300 g

[recipe Shakshuka: 25 min]
eggs: 360 g
passata: 350 g
peppers: 300 g
feta: 100 g

[recipe Chicken fajitas: 25 min]
chicken thighs: 300 g
peppers: 300 g
tortillas: 240 g
yogurt: 125 g
onions: 150 g

[recipe Quesadillas: 15 min]
tortillas: 240 g
cheddar: 200 g
peppers: 150 g
coriander: 15 g

[recipe Egg fried rice: 20 min]
rice: 300 g
eggs: 180 g
frozen peas: 200 g
carrots: 150 g

[recipe Salmon and broccoli pasta: 25 min]
salmon: 240 g
broccoli: 200 g
cream: 150 g
pasta: 400 g

[recipe Tofu stir-fry: 20 min]
tofu: 400 g
broccoli: 200 g
peppers: 150 g
noodles: 300 g

[recipe Satay noodles: 20 min]
noodles: 300 g
peanuts: 100 g
coconut milk: 200 g
cabbage: 300 g

[recipe Sausages and mash: 35 min]
sausages: 400 g
potatoes: 1000 g
cabbage: 300 g
onions: 150 g

[recipe Cottage pie: 75 min]
beef mince: 500 g
potatoes: 1000 g
carrots: 300 g
frozen peas: 200 g

[recipe Baked pasta: 45 min]
pasta: 400 g
passata: 350 g
mozzarella: 250 g
spinach: 125 g

[recipe Carbonara: 20 min]
pasta: 400 g
bacon: 100 g
eggs: 180 g
cheddar: 60 g

[recipe Spinach and feta frittata: 25 min]
eggs: 360 g
spinach: 125 g
feta: 100 g
potatoes: 400 g

[recipe Chicken and leek pie: 70 min]
chicken thighs: 300 g
leeks: 250 g
mushrooms: 200 g
cream: 150 g
potatoes: 800 g

[recipe Minestrone: 40 min]
cabbage: 200 g
carrots: 250 g
passata: 350 g
chickpeas: 240 g
pasta: 150 g

[recipe Beef tacos with slaw: 25 min]
beef mince: 250 g
tortillas: 240 g
cabbage: 250 g
yogurt: 125 g

[recipe Mushroom risotto: 40 min]
rice: 300 g
mushrooms: 200 g
leeks: 250 g
cheddar: 80 g

[recipe Carrot and coriander soup: 35 min]
carrots: 700 g
coriander: 15 g
red lentils: 100 g
yogurt: 125 g

[recipe Falafel wraps: 30 min]
chickpeas: 480 g
tortillas: 240 g
yogurt: 250 g
cabbage: 150 g
coriander: 15 g

[recipe Broccoli macaroni cheese: 35 min]
pasta: 400 g
broccoli: 400 g
cheddar: 200 g
cream: 100 g

[recipe Stuffed cabbage: 80 min]
cabbage: 600 g
beef mince: 250 g
rice: 150 g
passata: 350 g

[recipe Tortilla pizzas: 15 min]
tortillas: 240 g
passata: 175 g
mozzarella: 125 g
mushrooms: 200 g

[recipe Sausage traybake: 50 min]
sausages: 400 g
peppers: 300 g
carrots: 400 g
potatoes: 600 g
