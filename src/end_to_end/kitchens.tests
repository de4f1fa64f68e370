// The kitchen files that several tests share.

pub const dated_text = """
  [nights]
  Monday: 10 min
  Tuesday: 20 min
  Wednesday: 30 min
  Thursday: 40 min
  [ingredients]
  coconut milk: 400 g for 1.20, lasts 1 day
  chicken: 600 g for 4.80, lasts 1 day
  yogurt: 500 g for 1.50, lasts 5 days
  [pantry]
  coconut milk: 500 g
  chicken: 600 g, use by Thursday
  yogurt: 200 g
  yogurt: 500 g, use by tuesday
  [recipe Wraps: 10 min]
  chicken: 300 g
  yogurt: 200 g
  [recipe Raita and toast: 20 min]
  yogurt: 100 g
  [recipe Korma: 30 min]
  chicken: 600 g
  yogurt: 200 g
  [recipe Laksa: 40 min]
  coconut milk: 400 g
  """
