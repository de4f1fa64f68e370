// Reads the file in which the family describes their kitchen. README.md gives its format.
import unicode
import ./kitchen {
  Days, Grams, Ingredient, Kitchen, Night, PackageGrams, Portion, Recipe, max_grams, max_nights,
}
import ./names { FoodNames, name_key }
import ./values

// Some editors put this invisible character at the start of a file.
const byte_order_mark = "\u{feff}"

pub table Problem    | message: Str {
  no_heading         | "expected a heading, such as [nights], before this line"
  bad_heading        | "expected [nights], [ingredients], [pantry], [exclude] or [recipe NAME: 30 min]"
  bad_night          | "expected a night, as in 'Monday: 30 min'"
  bad_ingredient     | "expected an ingredient, as in 'cream: 300 g for 2.40' or 'rice: 1 kg for 2.20, keeps'"
  bad_portion        | "expected an amount, as in 'cream: 150 g'"
  bad_minutes        | "expected a time in whole minutes, as in '30 min'"
  unclear_time       | "a colon makes the time unclear: expected one name and one time in whole minutes, as in 'NAME: 90 min'"
  bad_grams          | "expected a weight in whole grams, up to 1000 kg, as in '300 g' or '1.5 kg'"
  bad_price          | "expected a price from 0 to 1000000, as in '2.40'"
  bad_days           | "expected a whole number of days from 0 to 365, as in 'lasts 2 days'"
  keeps_and_lasts    | "an ingredient can have 'keeps' or 'lasts', but not both"
  keeps_and_use_by   | "this ingredient keeps, so it can't have a 'use by' night"
  unknown_night      | "this night isn't listed under [nights]"
  bad_name           | "a name can't be blank or have control characters"
  empty_package      | "a package has to hold at least 1 g"
  too_heavy          | "this ingredient adds up to more than 1000 kg"
  unknown_ingredient | "this ingredient isn't listed under [ingredients]"
  repeated_name      | "this name is already listed"
  too_many_nights    | "a week has only seven nights"
  empty_recipe       | "this recipe has no ingredients"
  odd_line_break     | "an unusual line break follows this, so type it again with Enter"
}

pub data BadLine { number: Int, text: Text, problem: Problem }

// A line without its comment, or the space around it. `start` is the byte at which the line starts.
type Line { start: Size, text: Str }
type Mistake { start: Size, text: Text, problem: Problem }

// The lines from the byte `start` up to `end`.
type Lines { file: Str, start: Size, end: Size }

type Heading = nights | ingredients | pantry | exclude | recipe(Str)
type Section { heading: Heading, start: Line, lines: Lines }

fn Line.new(start: Size, whole_line: Str) -> Line {
  Line { start, text: unicode.trim(whole_line.cut('#').0) }
}

fn Line.error(self, problem: Problem) -> Mistake { Mistake { start: @start, text: @text, problem } }

// Returns the next line as it's written, even if that's blank.
inline fn Lines.next_whole(edit self) -> Str? {
  if @start >= @end { return none }
  rest = @file[@start..@end]
  whole_line = rest[..rest.find_or_end('\n')]
  @start += whole_line.size + 1
  whole_line
}

// Skips blank lines.
fn Lines.each_line<E>(self, handle: fn(Line) fails E) {
  var rest = self
  loop {
    start = rest.start
    line = Line(start, rest.next_whole() else return)
    if not line.text.is_empty() { handle(line) }
  }
}

// Editors differ on whether these end a line.
fn is_odd_line_break(c: Char) -> Bool {
  c is '\r' | '\u{b}' | '\u{c}' | '\u{85}' | '\u{2028}' | '\u{2029}'
}

// A comment runs up to an LF, so it mustn't hold what looks like another line.
fn check_comments(file: Str) {
  var end: Size = 0
  loop {
    start = end + (file[end..].find('#') else return)
    end = start + file[start..].find_or_end('\n')
    comment = unicode.trim(file[start..end])
    for (at, c) in unicode.char_indices(comment) {
      if is_odd_line_break(c) {
        fail Line { start, text: comment[..at] }.error(:odd_line_break)
      }
    }
  }
}

fn read_heading(text: Str) -> Heading? {
  inside = unicode.trim(try (try text.strip_prefix("[")).strip_suffix("]"))
  (word, rest) = inside.cut(' ')
  if word.equals_no_case_ascii("recipe") { return :recipe(try rest) }
  match inside.lower_ascii() {
    "nights" => :nights
    "ingredients" => :ingredients
    "pantry" => :pantry
    "exclude" => :exclude
    else => none
  }
}

// Returns the first line from the byte `from` on that begins with a bracket, and where it ends.
fn find_heading(file: Str, from: Size) -> (Line, Size)? {
  var start = from
  loop {
    bracket = start + try file[start..].find('[')
    if file[start..bracket].find_last('\n') is some(before) { start += before + 1 }
    end = bracket + file[bracket..].find_or_end('\n')
    if unicode.trim(file[start..bracket]).is_empty() { return (Line(start, file[start..end]), end) }
    start = end
  }
}

fn read_sections(file: Str) -> List<Section> {
  var sections = List<Section>(), next = find_heading(file, 0)
  above = Lines { file, start: 0, end: next?.0.start else file.size }
  above.each_line(line => fail line.error(:no_heading))
  while next is some((line, end)) {
    heading = read_heading(line.text) else fail line.error(:bad_heading)
    next = find_heading(file, end)
    lines = Lines { file, start: end + 1, end: next?.0.start else file.size }
    sections.push(Section { heading, start: line, lines })
  }

  sections
}

// Splits "name: value", which is all or part of `line`. Fails with `problem` if there's no colon.
fn name_and_value(line: Line, text: Str, problem: Problem) -> (Str, Str) {
  (before, some(after)) = text.cut_last(':') else fail line.error(problem)
  name = unicode.trim(before)
  if name.is_empty() { fail line.error(:bad_name) }
  for c in name.chars {
    if c.is_unsafe_to_print() { fail line.error(:bad_name) }
  }

  (name, unicode.trim(after))
}

fn starts_with_digit(text: Str) -> Bool { text.chars.first() is some(c) and unicode.is_digit(c) }

// What a "name: time" belongs to, and the problem if it has no colon.
table Timed | no_colon: Problem {
  night     | :bad_night
  recipe    | :bad_heading
}

// The time is read from after the last colon, so that colon mustn't be inside it, as in "1:30 min".
// Only a recipe's name may have colons of its own, and not where a time could start.
fn has_unclear_time(text: Str, timed: Timed) -> Bool {
  (before, some(after)) = text.cut_last(':') else return false
  is_between_digits = starts_with_digit(after)
    and not unicode.split_suffix_where(before, unicode.is_digit).1.is_empty()
  if is_between_digits { return true }

  (_, some(after_first_colon)) = before.cut(':') else return false
  match timed {
    :night => true
    :recipe => after_first_colon.split(':').any(part => starts_with_digit(unicode.trim(part)))
  }
}

// Splits "name: time", which is all or part of `line`.
fn name_and_time(line: Line, text: Str, timed: Timed) -> (Str, Str) {
  if has_unclear_time(text, timed) { fail line.error(:unclear_time) }
  name_and_value(line, text, timed.no_colon)
}

fn read_night(line: Line) -> Night {
  (name, time) = name_and_time(line, line.text, :night)
  if time == "out" { return Night { name, minutes: none } }
  Night { name, minutes: values.read_minutes(time) else fail line.error(:bad_minutes) }
}

// What may follow an ingredient's price.
type Life { keeps: Bool = false, lasts: Days? = none }

fn read_life(line: Line, remark: Str) -> Life {
  remarks = remark.split(',').map(each => unicode.trim(each))
  if remarks.has("keeps") and remarks.any(each => each.starts_with("lasts")) {
    fail line.error(:keeps_and_lasts)
  }

  if unicode.trim(remark) == "keeps" { return Life { keeps: true } }
  days = unicode.trim(remark).strip_prefix("lasts") else fail line.error(:bad_ingredient)
  Life { lasts: values.read_days(days) else fail line.error(:bad_days) }
}

fn read_ingredient(line: Line) -> Ingredient {
  (name, value) = name_and_value(line, line.text, :bad_ingredient)
  (weight, some(rest)) = value.cut_text(" for ") else fail line.error(:bad_ingredient)
  (cost, remark) = rest.cut(',')
  life = if remark is some(words) { read_life(line, words) } else { Life {} }

  grams = values.read_grams(unicode.trim(weight)) else fail line.error(:bad_grams)
  package = PackageGrams.of(grams) else fail line.error(:empty_package)
  price = values.read_price(unicode.trim(cost)) else fail line.error(:bad_price)
  Ingredient { name, package, price, keeps: life.keeps, lasts: life.lasts }
}

// `text` is all or part of `line`.
fn read_portion(line: Line, text: Str, foods: FoodNames) -> Portion {
  (name, weight) = name_and_value(line, text, :bad_portion)
  grams = values.read_grams(weight) else fail line.error(:bad_grams)
  ingredient = foods.find(name) else fail line.error(:unknown_ingredient)
  Portion { ingredient, grams }
}

// Most of a large file's lines are just like "cream: 150 g". Returns none for any other.
inline fn read_usual_portion(whole_line: [u8], foods: FoodNames) -> Portion? {
  var end = whole_line.size - Int(whole_line.ends_with("\r"))
  if end < 5 or whole_line[end - 1] != 'g' or whole_line[end - 2] != ' ' { return none }
  end -= 2

  var grams = 0, scale = 1
  while end > 2 and scale <= max_grams and whole_line[end - 1].is_digit() {
    grams += Int(whole_line[end - 1] - '0') * scale
    (scale, end) = (scale * 10, end - 1)
  }

  if scale == 1 or whole_line[end - 1] != ' ' or whole_line[end - 2] != ':' { return none }
  Portion { ingredient: try foods.find_exact(whole_line[..end - 2]), grams: try Grams.of(grams) }
}

// One recipe's running total of each ingredient. All the recipes use the same Tally in turn, since
// `places` is as long as the list of ingredients.
type Tally {
  portions: List<Portion>,
  places: List<Size>,  // for each ingredient, where it was last in `portions`
}

fn Tally.new(ingredient_count: Size) -> Tally {
  Tally { portions: [], places: List.filled(ingredient_count, Size(0)) }
}

// Returns false if the ingredient's total would be too heavy.
inline fn Tally.add(edit self, portion: Portion) -> Bool {
  edit place = @places[portion.ingredient]
  if edit @portions.get(place) is some(total) and total.ingredient == portion.ingredient {
    total.grams = Grams.of(total.grams + portion.grams) else return false
  } else {
    place = @portions.size
    @portions.push(portion)
  }

  true
}

fn read_portions(lines: Lines, foods: FoodNames, edit tally: Tally) -> List<Portion> {
  tally.portions.clear()
  var rest = lines
  loop {
    start = rest.start
    whole_line = rest.next_whole() else return copy tally.portions
    portion = read_usual_portion(whole_line, foods) else {
      line = Line(start, whole_line)
      if line.text.is_empty() { continue }
      read_portion(line, line.text, foods)
    }

    if not tally.add(portion) { fail Line(start, whole_line).error(:too_heavy) }
  }
}

fn read_recipe(section: Section, title: Str, foods: FoodNames, edit tally: Tally) -> Recipe {
  (name, time) = name_and_time(section.start, title, :recipe)
  minutes = values.read_minutes(time) else fail section.start.error(:bad_minutes)
  portions = read_portions(section.lines, foods, edit tally)
  if portions.is_empty() { fail section.start.error(:empty_recipe) }
  Recipe { name, minutes, portions }
}

// Splits a pantry line into its amount and the night that follows "use by". A food's name may
// have commas and colons, so the line is only split after a weight.
fn cut_use_by(text: Str) -> (Str, Str?) {
  var start: Size = 0
  loop {
    comma = start + (text[start..].find(',') else return (text, none))
    start = comma + 1
    night = unicode.trim(text[start..]).strip_prefix("use by") else continue
    (_, some(weight)) = text[..comma].cut_last(':') else continue
    if values.read_grams(unicode.trim(weight)) is not none {
      return (text[..comma], unicode.trim(night))
    }
  }
}

// A file's kitchen. The file's own lines and the command's options both name its foods and nights
// through this, so that a name means the same in each.
pub type KitchenFile { pub readonly kitchen: Kitchen, foods: FoodNames }

fn KitchenFile.find_night(self, name: Str) -> Size? {
  key = name_key(name)
  @kitchen.nights.find_where(night => name_key(night.name) == key)
}

// Returns false if no food has this name.
pub fn KitchenFile.exclude(edit self, name: Str) -> Bool {
  at = @foods.find(name) else return false
  @kitchen.ingredients[at].is_excluded = true
  true
}

// Leaves the kitchen as if the night's line had said "out". Returns false if it has no such line.
pub fn KitchenFile.mark_out(edit self, name: Str) -> Bool {
  at = @find_night(name) else return false
  @kitchen.nights[at].minutes = none
  true
}

fn KitchenFile.add_ingredient(edit self, line: Line) {
  ingredient = read_ingredient(line)
  if not @foods.add(ingredient.name) { fail line.error(:repeated_name) }
  @kitchen.ingredients.push(ingredient)
}

fn KitchenFile.add_night(edit self, line: Line) {
  night = read_night(line)
  if @find_night(night.name) is not none { fail line.error(:repeated_name) }
  if @kitchen.nights.size == max_nights { fail line.error(:too_many_nights) }
  @kitchen.nights.push(night)
}

fn KitchenFile.add_stock(edit self, line: Line) {
  (amount, night_name) = cut_use_by(line.text)
  portion = read_usual_portion(amount, @foods) else read_portion(line, amount, @foods)
  var use_by: Size? = none
  if night_name is some(name) {
    if @kitchen.ingredients[portion.ingredient].keeps { fail line.error(:keeps_and_use_by) }
    use_by = @find_night(name) else fail line.error(:unknown_night)
  }

  edit food = @kitchen.ingredients[portion.ingredient]
  if food.stock + portion.grams > max_grams { fail line.error(:too_heavy) }
  food.add_stock(portion.grams, use_by)
}

fn read_file(text: Str) -> KitchenFile {
  check_comments(text)
  sections = read_sections(text)
  kitchen = Kitchen { nights: [], ingredients: [], recipes: [] }
  var file = KitchenFile { kitchen, foods: FoodNames() }

  // The other sections refer to the ingredients, so those are read first.
  for section in sections {
    if section.heading is :ingredients {
      section.lines.each_line(line => file.add_ingredient(line))
    }
  }

  var recipe_names = Set<Text>(), tally = Tally(file.kitchen.ingredients.size)
  for section in sections {
    match section.heading {
      :ingredients | :pantry => {}
      :nights => section.lines.each_line(line => file.add_night(line))
      :exclude => section.lines.each_line(line => {
        if not file.exclude(line.text) { fail line.error(:unknown_ingredient) }
      })
      :recipe(title) => {
        recipe = read_recipe(section, title, file.foods, edit tally)
        if not recipe_names.add(name_key(recipe.name)) { fail section.start.error(:repeated_name) }
        file.kitchen.recipes.push(recipe)
      }
    }
  }

  // The pantry refers to the nights too, so it's read last.
  for section in sections {
    if section.heading is :pantry { section.lines.each_line(line => file.add_stock(line)) }
  }

  file
}

// Sections may come in any order, and more than once.
pub fn parse(whole_text: Str) -> KitchenFile {
  text = whole_text.trim_prefix(byte_order_mark)
  read_file(text) catch mistake {
    number = text[..mistake.start].count("\n") + 1
    fail BadLine { number, text: mistake.text, problem: mistake.problem }
  }
}
