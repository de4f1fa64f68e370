// Reads the kitchen file in the plain way. The fast reader has to give the same kitchen, or blame
// the same line for the same problem.
import unicode
import ./kitchen {
  Days, Grams, Ingredient, Kitchen, Night, PackageGrams, Portion, Recipe, max_nights,
}
import ./kitchen_file { BadLine, Problem }
import ./values

// A line without its comment, or the space around it.
type Line { number: Int, text: Str }
type Heading = nights | ingredients | pantry | exclude | recipe(Str)
type Section { heading: Heading, start: Line, lines: List<Line> }

// The positions of the ingredients, by their `unicode.name_key`.
type Positions = Map<Text, Size>

fn Line.error(self, problem: Problem) -> BadLine {
  BadLine { number: @number, text: @text, problem }
}

fn check_comments(text: Str) {
  for index, whole_line in text.lines() {
    at = whole_line.find('#') else continue
    comment = unicode.trim(whole_line[at..]).char_list()
    end = comment.find_where(c => "\r\u{b}\u{c}\u{85}\u{2028}\u{2029}".char_list().has(c))
      else continue
    shown = Text.from_chars(comment[..end])
    fail BadLine { number: index + 1, text: shown, problem: :odd_line_break }
  }
}

fn read_heading(text: Str) -> Heading? {
  inside = unicode.trim(try (try text.strip_prefix("[")).strip_suffix("]"))
  (word, rest) = inside.cut(' ')
  if word.equals_no_case_ascii("recipe") { return :recipe(try rest) }
  match inside.lower_ascii() {
    "nights" => :nights
    "ingredients" => :ingredients
    "pantry" => :pantry
    "exclude" => :exclude
    else => none
  }
}

fn read_sections(text: Str) -> List<Section> {
  var sections = List<Section>()
  for index, whole_line in text.lines() {
    line = Line { number: index + 1, text: unicode.trim(whole_line.cut('#').0) }
    if line.text.is_empty() { continue }
    if line.text.starts_with("[") {
      heading = read_heading(line.text) else fail line.error(:bad_heading)
      sections.push(Section { heading, start: line, lines: [] })
    } else {
      if sections.is_empty() { fail line.error(:no_heading) }
      sections[sections.size - 1].lines.push(line)
    }
  }

  sections
}

// Splits "name: value", which is all or part of `line`. Fails with `problem` if there's no colon.
fn name_and_value(line: Line, text: Str, problem: Problem) -> (Text, Text) {
  (before, some(after)) = text.cut_last(':') else fail line.error(problem)
  name = unicode.trim(before)
  if name.is_empty() or name.char_list().any(c => c.is_unsafe_to_print()) {
    fail line.error(:bad_name)
  }

  (name, unicode.trim(after))
}

// Writes each digit as 0 and each space as an underscore, and keeps the colons.
fn shape(text: Str) -> Text {
  Text.from_chars(text.char_list().map(c => {
    if c == ':' {
      ':'
    } else if unicode.is_digit(c) {
      '0'
    } else if c.is_space() {
      '_'
    } else {
      'a'
    }
  }))
}

fn read_night(line: Line) -> Night {
  if line.text.count(":") > 1 or shape(line.text).contains("0:0") { fail line.error(:unclear_time) }
  (name, time) = name_and_value(line, line.text, :bad_night)
  minutes = values.read_minutes(time)
  if minutes is none and time != "out" { fail line.error(:bad_minutes) }
  Night { name, minutes }
}

fn read_ingredient(line: Line) -> Ingredient {
  (name, value) = name_and_value(line, line.text, :bad_ingredient)
  (weight, some(rest)) = value.cut_text(" for ") else fail line.error(:bad_ingredient)
  (cost, remark) = rest.cut(',')
  remarks = if remark is some(words) {
    words.split(',').map(each => unicode.trim(each))
  } else {
    []
  }

  keeps = remarks.has("keeps")
  var lasts: Days? = none
  if keeps and remarks.any(each => each.starts_with("lasts")) { fail line.error(:keeps_and_lasts) }
  if remarks.first() is some(first) and first.strip_prefix("lasts") is some(days) {
    if remarks.size > 1 { fail line.error(:bad_days) }
    lasts = values.read_days(days) else fail line.error(:bad_days)
  } else if remarks.size != Int(keeps) {
    fail line.error(:bad_ingredient)
  }

  grams = values.read_grams(unicode.trim(weight)) else fail line.error(:bad_grams)
  package = PackageGrams.of(grams) else fail line.error(:empty_package)
  price = values.read_price(unicode.trim(cost)) else fail line.error(:bad_price)
  Ingredient { name, package, price, keeps, lasts }
}

fn find_ingredient(line: Line, name: Str, positions: Positions) -> Size {
  positions.get(unicode.name_key(name)) else fail line.error(:unknown_ingredient)
}

// An ingredient that's on several lines is added up.
fn read_portions(lines: [Line], positions: Positions) -> List<Portion> {
  var totals = Map<Size, Grams>()
  for line in lines {
    (name, weight) = name_and_value(line, line.text, :bad_portion)
    grams = values.read_grams(weight) else fail line.error(:bad_grams)
    edit total = totals.get_or_insert(find_ingredient(line, name, positions), 0)
    total = Grams.of(total + grams) else fail line.error(:too_heavy)
  }

  totals.map((ingredient, grams) => Portion { ingredient, grams })
}

fn read_recipe(section: Section, title: Str, positions: Positions) -> Recipe {
  before_last_colon = shape(title).cut_last(':').0.replace("_", "")
  if before_last_colon.contains(":0") or shape(title).contains("0:0") {
    fail section.start.error(:unclear_time)
  }

  (name, time) = name_and_value(section.start, title, :bad_heading)
  minutes = values.read_minutes(time) else fail section.start.error(:bad_minutes)
  if section.lines.is_empty() { fail section.start.error(:empty_recipe) }
  Recipe { name, minutes, portions: read_portions(section.lines, positions) }
}

fn read_stock(line: Line, nights: [Night], positions: Positions, edit ingredients: [Ingredient]) {
  pieces = line.text.split(',').map(piece => "{piece}")
  end = List.filled_by(pieces.size, i => i).find_where(i => {
    pieces[..i].join(",").cut_last(':').1 is some(weight)
      and values.read_grams(unicode.trim(weight)) is not none
      and unicode.trim(pieces[i]).starts_with("use by")
  }) else pieces.size

  (name, weight) = name_and_value(line, pieces[..end].join(","), :bad_portion)
  grams = values.read_grams(weight) else fail line.error(:bad_grams)
  edit food = ingredients[find_ingredient(line, name, positions)]
  var use_by: Size? = none
  if end < pieces.size {
    if food.keeps { fail line.error(:keeps_and_use_by) }
    key = unicode.name_key(unicode.trim(pieces[end..].join(",")).trim_prefix("use by"))
    use_by = nights.find_where(night => unicode.name_key(night.name) == key)
      else fail line.error(:unknown_night)
  }

  if Grams.of(food.stock + grams) is none { fail line.error(:too_heavy) }
  food.add_stock(grams, use_by)
}

// Every kind of space that a name can hold, and the invisible marks.
pub const unseen: Text = " \u{a0}\u{1680}\u{202f}\u{205f}\u{3000}"
  + "\u{2000}\u{2001}\u{2002}\u{2003}\u{2004}\u{2005}\u{2006}\u{2007}\u{2008}\u{2009}\u{200a}"
  + "\u{ad}\u{200b}\u{200c}\u{200d}\u{2060}\u{feff}"

fn looks_the_same(a: Str, b: Str) -> Bool {
  var a_seen = "{a}", b_seen = "{b}"
  for c in unseen.chars {
    (a_seen, b_seen) = (a_seen.replace("{c}", ""), b_seen.replace("{c}", ""))
  }

  unicode.name_key(a_seen) == unicode.name_key(b_seen)
}

// Sections may come in any order, and more than once.
pub fn plain_parse(text: Str) -> Kitchen {
  check_comments(text)
  sections = read_sections(text)

  // The other sections refer to the ingredients, so those are read first.
  var ingredients = List<Ingredient>(), positions = Map<Text, Size>()
  for section in sections {
    if section.heading is not :ingredients { continue }
    for line in section.lines {
      ingredient = read_ingredient(line)
      key = unicode.name_key(ingredient.name)
      if positions.has(key) or ingredients.any(each => looks_the_same(each.name, ingredient.name)) {
        fail line.error(:repeated_name)
      }

      positions[key] = ingredients.size
      ingredients.push(ingredient)
    }
  }

  var nights = List<Night>(), recipes = List<Recipe>(), pantry = List<Line>()
  var night_names = Set<Text>(), recipe_names = Set<Text>()
  for section in sections {
    match section.heading {
      :ingredients => {}
      :pantry => pantry.extend(section.lines)
      :exclude => for line in section.lines {
        ingredients[find_ingredient(line, line.text, positions)].is_excluded = true
      }
      :nights => for line in section.lines {
        night = read_night(line)
        if not night_names.add(unicode.name_key(night.name)) { fail line.error(:repeated_name) }
        if nights.size == max_nights { fail line.error(:too_many_nights) }
        nights.push(night)
      }
      :recipe(title) => {
        recipe = read_recipe(section, title, positions)
        is_new = recipe_names.add(unicode.name_key(recipe.name))
        if not is_new { fail section.start.error(:repeated_name) }
        recipes.push(recipe)
      }
    }
  }

  for line in pantry { read_stock(line, nights, positions, edit ingredients) }

  Kitchen { nights, ingredients, recipes }
}
