// The kitchen files that several tests share.

pub const dated_text = """
  [nights]
  Monday: 10 min
  Tuesday: 20 min
  Wednesday: 30 min
  Thursday: 40 min
  [ingredients]
  coconut milk: 400 g for 1.20, lasts 1 day
  chicken: 600 g for 4.80, lasts 1 day
  yogurt: 500 g for 1.50, lasts 5 days
  [pantry]
  coconut milk: 500 g
  chicken: 600 g, use by Thursday
  yogurt: 200 g
  yogurt: 500 g, use by tuesday
  [recipe Wraps: 10 min]
  chicken: 300 g
  yogurt: 200 g
  [recipe Raita and toast: 20 min]
  yogurt: 100 g
  [recipe Korma: 30 min]
  chicken: 600 g
  yogurt: 200 g
  [recipe Laksa: 40 min]
  coconut milk: 400 g
  """

// A kitchen of cream, cabbage, bacon and pasta, with some of the recipes below.
pub fn four_foods(nights: [Str], pantry: Str, recipes: [Str]) -> Text {
  """
    [nights]
    {nights.join("\n")}
    [ingredients]
    cream: 300 g for 2.40
    cabbage: 900 g for 1.80
    bacon: 200 g for 2.50
    pasta: 1 kg for 1.50, keeps
    [pantry]
    {pantry}
    {recipes.join("\n")}
    """
}

pub const creamy_pasta = "[recipe Creamy pasta: 20 min]\npasta: 400 g\ncream: 200 g"
pub const cabbage_soup = "[recipe Cabbage soup: 30 min]\ncabbage: 450 g\ncream: 100 g"
pub const bacon_and_cabbage = "[recipe Bacon and cabbage: 25 min]\ncabbage: 400 g\nbacon: 150 g"
pub const pasta_bake = "[recipe Pasta bake: 45 min]\npasta: 500 g\nbacon: 50 g\ncream: 150 g"
pub const plain_rolls = "[recipe Cabbage rolls: 60 min]\ncabbage: 450 g"
pub const rolls_with_bacon = "[recipe Cabbage rolls: 60 min]\ncabbage: 600 g\nbacon: 200 g"

pub const night_out_text = four_foods(
  ["Monday: 20 min", "Tuesday: out", "Wednesday: 30 min"],
  pantry: "cabbage: 450 g",
  recipes: [creamy_pasta, cabbage_soup, bacon_and_cabbage],
)
