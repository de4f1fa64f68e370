import random
import ./plain_file { plain_parse, unseen }

fn kitchen_in(text: Str) -> Kitchen { parse(text).kitchen }

const sample = """
  # The ingredients needn't come first.
  [recipe Rice pudding: 40 min]
  Cream: 100 g  # for the pan
  rice: 150 g
  cream: 50 g

  [Nights]
  Monday: 45 min

  [pantry]
  rice: 0.2 kg

  [exclude]
  PEANUTS

  [ingredients]
  cream: 300 g for 2.40
  rice: 1 kg for 2.2, keeps
  peanuts: 200g for 1

  [pantry]
  rice: 30 g
  """

test "every kind of section is read, with either line ending" {
  portions = [Portion { ingredient: 0, grams: 150 }, Portion { ingredient: 1, grams: 150 }]
  expect kitchen_in(sample.replace("\n", each("\n", "\r\n"))) == Kitchen {
    nights: [Night { name: "Monday", minutes: 45 }],
    ingredients: [
      Ingredient { name: "cream", package: 300, price: 240 },
      Ingredient { name: "rice", package: 1000, price: 220, stock: 230, keeps: true },
      Ingredient { name: "peanuts", package: 200, price: 100, is_excluded: true },
    ],
    recipes: [Recipe { name: "Rice pudding", minutes: 40, portions: copy portions[..] }],
  }
}

const dated = """
  [pantry]
  milk: 1.1 kg, use by WEDNESDAY
  milk: 300 g
  milk: 800 g,use by  tue, 18.30  # Each line has its own opened part.
  ham: 150 g, use by Wednesday

  [nights]
  Tue, 18.30: 20 min
  Wednesday: 20 min

  [ingredients]
  milk: 500 g for 1, lasts 1 day
  ham: 100 g for 2
  """

test "the reader finds how long food lasts, and when each pantry line's food is due" {
  foods = kitchen_in("{sample}\n{dated}").ingredients
  (milk, ham) = (foods[3], foods[4])
  expect (milk.lasts, milk.keeps, milk.stock) == (1, false, 2200)
  expect milk.due == [0, 800 + 100 + 300, 2200, 2200, 2200, 2200, 2200]
  expect ham.lasts is none and ham.due == [0, 0, 150, 150, 150, 150, 150]
}

test "an ingredient's name may hold the words of a date" {
  name = each("ham, use by Monday", "a: b, use by Monday", "ham, lasts 2 days")
  ham = kitchen_in("{sample}\n{name}: 5 g\n[ingredients]\n{name}: 9 g for 1").ingredients[3]
  expect ham == Ingredient { name, package: 9, price: 100, stock: 5 }
}

// All that Unicode counts as the end of a line. The first two are the usual ones.
const line_breaks: List<Text> = [
  "\n",
  "\r\n",
  "\r",
  "\u{b}",
  "\u{c}",
  "\u{85}",
  "\u{2028}",
  "\u{2029}",
]

test "no line is lost, whatever comments and line breaks are around it" (seed: u32) {
  var rng = random.new(seed), text = "", is_usual = true
  for line in sample.lines() {
    kind = rng.below(if rng.chance(0.1) { line_breaks.size } else { 2 })
    is_usual = is_usual and kind < 2
    comment = ["", "#", " # à la crème\t# [pantry] ", "\n# rice: 5 g"][rng.below(4)]
    text.add("{line}{comment}{line_breaks[kind]}")
  }

  kitchen = kitchen_in(text) catch _ {
    expect not is_usual
    return
  }

  expect kitchen == kitchen_in(sample)
}

// Adds lines to the sample, and returns which of them is refused, counting from 1, and why.
fn refusal(added: Str) -> (Int, Problem)? {
  _ = kitchen_in("{sample}\n{added}") catch e { return (e.number - sample.lines().size, e.problem) }
  none
}

test "a mistake is reported with its line" {
  expect kitchen_in("\nMonday: 30 min") fails BadLine { number: 2, problem: :no_heading, .. }
  expect refusal(each("[fridge]", "[nights", "[recipe]", "[recipe Soup]")) == (1, :bad_heading)
  expect refusal("[nights]\nTuesday") == (2, :bad_night)
  expect refusal("[nights]\nTuesday: soon") == (2, :bad_minutes)
  expect refusal("[nights]\n{each("", "a\u{1b}b")}: 5 min") == (2, :bad_name)
  expect refusal("[ingredients]\nham: {each("100 g", "100 g for 2,40")}") == (2, :bad_ingredient)
  expect refusal("[ingredients]\nham: 0 g for 1") == (2, :empty_package)
  expect refusal("[ingredients]\nham: 1 lb for 1") == (2, :bad_grams)
  expect refusal("[ingredients]\nham: 1 g for -1") == (2, :bad_price)
  expect refusal("[pantry]\nrice") == (2, :bad_portion)
  expect refusal("[pantry]\nrice: 1000 kg") == (2, :too_heavy)
  expect refusal("[recipe Air: 5 min]") == (1, :empty_recipe)
}

test "a life or a date that makes no sense is refused" {
  ham = "[ingredients]\nham: 100 g for 2"
  expect refusal("{ham}, lasts {each("0 days", "1 day", "365 days")}") is none
  expect refusal("{ham}, lasts {each("", "2", "-1 days", "366 days", "1,5 days")}")
    == (2, :bad_days)
  expect refusal("{ham}, {each("keeps, lasts 2 days", "lasts 2 days, keeps")}")
    == (2, :keeps_and_lasts)
  expect refusal("{ham}, {each("keeps, keeps", "use by Monday")}") == (2, :bad_ingredient)
  expect refusal("[pantry]\ncream: 5 g, use by {each("", "Mon", "Tuesday")}") == (2, :unknown_night)
  expect refusal("[pantry]\nrice: 5 g, use by Monday") == (2, :keeps_and_use_by)
  expect refusal("[pantry]\ncream: 5 g, lasts 2 days") == (2, :bad_grams)
  expect refusal("[pantry]\ncream: 1 g\ncream: 1000 kg, use by Monday") == (3, :too_heavy)
  expect refusal("[recipe Soup: 5 min]\ncream: 5 g, use by Monday") == (2, :bad_grams)
}

test "a comment can end in an unusual line break that hides nothing" {
  expect refusal("# the end{each(line_breaks)} \n") is none
}

test "a misspelled ingredient is refused, so that an exclusion can't silently miss" {
  expect refusal("[exclude]\npeanut") == (2, :unknown_ingredient)
  expect refusal("[pantry]\nrise: 5 g") == (2, :unknown_ingredient)
  expect refusal("[recipe Soup: 5 min]\ncreem: 5 g") == (2, :unknown_ingredient)
}

test "a name can't be listed twice, even in another case" {
  expect refusal("[nights]\nMONDAY: 5 min") == (2, :repeated_name)
  expect refusal("[ingredients]\nRice: 1 g for 1") == (2, :repeated_name)
  expect refusal("[recipe rice Pudding: 5 min]\nrice: 5 g") == (1, :repeated_name)
}

// Scatters spaces and invisible marks through a name, and changes the case of some of its letters.
fn disguised(name: Str, edit rng: random.Rng) -> Text {
  var chars = name.char_list().map(c => if rng.chance(0.2) { unicode.upper_char(c) } else { c })
  marks = unseen.char_list()
  for _ in 0..rng.below(4) {
    chars.insert(rng.between(0, chars.size), marks[rng.below(marks.size)])
  }

  Text.from_chars(chars)
}

test "no food is listed under two names that differ only in what can't be seen" (seed: u32) {
  var rng = random.new(seed)
  (first, second) = each(
    ("peanut butter", "peanutbutter"),
    ("soy", "soy"),
    ("crème fraîche", "cre\u{300}me frai\u{302}che"),
  )

  names = [disguised(first, edit rng), "ham", disguised(second, edit rng)]
  expect refusal(names.map(name => "[ingredients]\n{name}: 5 g for 1\n").join(""))
    == (6, :repeated_name)
}

test "a name is still only found as it's spaced under [ingredients]" {
  butter = "[ingredients]\npeanut butter: 5 g for 1"
  name = each("peanutbutter", "peanut  butter", "peanut\u{a0}butter", "pea\u{200b}nut butter")
  expect refusal("{butter}\n[exclude]\n{name}") == (4, :unknown_ingredient)
  expect refusal("{butter}\n{each("[pantry]", "[recipe Satay: 5 min]")}\n{name}: 5 g")
    == (4, :unknown_ingredient)
}

test "nights and recipes that are spaced differently are still different" {
  expect refusal("[nights]\nMon day: 5 min\n[recipe Ricepudding: 5 min]\nrice: 5 g") is none
}

test "a night may be out, in lower case and in place of a time" {
  expect kitchen_in("{sample}\n[nights]\nTuesday:{each("out", "  out  # at Grandma's")}").nights[1]
    == Night { name: "Tuesday", minutes: none }
  expect refusal("[nights]\nTuesday: {each("Out", "OUT", "out 5 min", "5 min, out", "")}")
    == (2, :bad_minutes)
  expect refusal("[recipe Soup: out]\nrice: 5 g") == (1, :bad_minutes)
  expect refusal("[nights]\nMONDAY: out") == (2, :repeated_name)
}

test "a week has up to seven nights" {
  time = each("5 min", "out")
  six_more = "[nights]\n" + List.filled_by(6, i => "night {i}: {time}\n").join("")
  expect refusal(six_more) is none
  expect refusal(six_more + "another: {each("5 min", "out")}") == (8, :too_many_nights)
}

test "a damaged file is read or refused, and never panics" (position: u16, new_byte: u8?) {
  var input = copy sample.bytes
  at = Int(position) % input.size
  if new_byte is some(byte) { input[at] = byte } else { input.truncate(at) }
  _ = kitchen_in(input.utf8_lossy()) catch e { expect 1 <= e.number <= sample.lines().size + 1 }
}

fn expect_plain_reading(text: Str) {
  plain = plain_parse(text) catch plain_error {
    _ = kitchen_in(text) catch error {
      expect error == plain_error
      return
    }

    panic("only the plain reader refuses this")
  }

  expect kitchen_in(text) == plain
}

const pieces: List<Text> = [
  "\n",
  "\r\n",
  "\r",
  " ",
  "\t",
  "\u{a0}",
  "\u{1b}",
  "#",
  "[",
  "]",
  ":",
  ": ",
  " g",
  " kg",
  "0",
  "+",
  "-",
  "7",
  "é",
  "999999",
  "rice",
  "RICE",
  ",",
  ", keeps",
  ", lasts 2 days",
  ", use by monday",
  "\nrice: 999900 g\n",
  "\ncream: 1 g\n",
  "\n[pantry]\n",
  "\n[nights]\nFriday: out\n",
  ": out",
  "\n\u{2003}[exclude]\n",
  "\n[recipe Soup: 5 min]\n",
  "\n[ingredients]\nCrème [b]: 2: 5 g for 1\n[pantry]\nCRÈME [B]: 2: 5 g\n",
]

test "an edited file is read or refused just as the plain reader does it" (seed: u32) {
  var rng = random.new(seed)
  whole = if rng.chance(0.5) { sample } else { "{sample}\n{dated}" }
  var text = whole.replace("\n", if rng.chance(0.2) { "\r\n" } else { "\n" })
  for _ in 0..rng.between(1, 3) {
    chars = text.char_list()
    at = rng.between(0, chars.size)
    end = min(at + rng.below(2) * rng.below(6), chars.size)
    text =
      Text.from_chars(chars[..at]) + pieces[rng.below(pieces.size)] + Text.from_chars(chars[end..])
  }

  expect_plain_reading(text)
}

// Latin-1, the spaces and invisible marks of General Punctuation, and the few that are elsewhere.
fn odd_chars() -> List<Char> {
  codes = List.filled_by(0x100, i => i) + List.filled_by(0x70, i => 0x2000 + i)
  (codes + [0x61c, 0x1680, 0x180e, 0x3000, 0xfeff, 0xfffd, 0xfffe]).map(
    code => Char.of(u32(code)) else panic("these are all characters")
  )
}

test "any odd character at the edge of the file or of a line is read as the plain reader does it" {
  lines = ["[ingredients]", "rice: 5 g for 1 # dry", "[pantry]", "rice: 5 g"]
  for c in odd_chars() {
    for at, line in lines {
      for changed in ["{c}{line}", "{c}{c}{line}", "{c}\n{line}", "{line}{c}", "{line}\n{c}"] {
        var edited = lines.map(each => "{each}")
        edited[at] = changed
        expect_plain_reading(edited.join("\n"))
      }
    }
  }
}

test "any odd character in a food's second name is read as the plain reader does it" {
  for c in odd_chars() {
    expect_plain_reading("[ingredients]\nham: 5 g for 1\nh{c}am: 5 g for 1")
  }
}

test "any amount is read just as the plain reader does it" {
  amount =
    each("", "0", "007", "+5", "-0", "1000000", "1000001", "9999999", "00000000005", "1 2", "1_0")
  expect_plain_reading(
    "{sample}\n[recipe Soup: 5 min]\n{each("rice", "", "r")}:{each("", " ")}{amount} g"
  )
}

test "no time is read from just the end of what was written" {
  gap = each("", " ", "\u{a0}")
  hours = each("1", "01", "1 h", "1.5", "\u{ff11}")
  time = "{hours}{gap}:{each("", " ")}30 min"
  expect refusal("[recipe Roast:{gap}{time}]\nrice: 5 g") == (1, :unclear_time)
  expect refusal("[nights]\nFriday:{gap}{each(time, "out, Sunday: 30 min", "5 min: out")}")
    == (2, :unclear_time)
}

test "any colons, digits and spaces before a time are read as the plain reader does it" {
  var names: List<Text> = [""]
  for _ in 0..4 {
    names = names.flat_map(name => ["a", "1", "\u{663}", ":", " ", "\u{a0}"].map(c => "{name}{c}"))
  }

  ending = each(":30 min", ": 30 min", ":out")
  for name in names {
    expect_plain_reading("[nights]\n{name}{ending}")
    expect_plain_reading("[ingredients]\nrice: 5 g for 1\n[recipe {name}{ending}]\nrice: 5 g")
  }
}
