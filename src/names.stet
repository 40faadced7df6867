// Which names can go on the sheets, and which a cook could take for one another.
import unicode
import ./menu { Name }

pub fn is_printable(text: Str) -> Bool {
  not text.is_blank() and not text.chars.any(char => char.is_unsafe_to_print())
}

// Returns the first name that reads the same as an earlier one.
pub fn first_repeat(names: [Name]) -> Name? {
  var seen = Set<Text>()
  for name in names {
    if not seen.add(as_read(name)) { return name }
  }

  none
}

// Returns the first name that the sheets might give to a batch of another of these dishes.
pub fn first_like_a_batch(dish_names: [Name]) -> Name? {
  dishes = Set.of(dish_names.map(name => as_read(name)))
  for name in dish_names {
    read_name = as_read(name)
    if whole_dish(read_name) is some(whole) and dishes.has(whole) { return name }
  }

  none
}

// Names are compared as a cook would read them, so spacing, case and invisible marks don't count.
fn as_read(name: Str) -> Text {
  var visible = ""
  for char in name.chars {
    if unicode.is_default_ignorable(char) { continue }
    visible.push_char(if char.is_space() { ' ' } else { char })
  }

  unicode.name_key(visible.words().list().join(" "))
}

// The sheets call a batch of Pie "Pie (1 of 2)". For a name of that form, this returns "Pie".
fn whole_dish(name: Str) -> Str? {
  (before, some(numbers)) = (try name.strip_suffix(")")).cut_last('(') else return none
  (number, some(count)) = numbers.cut_text(" of ") else return none
  if number.parse_digits(10) is none or count.parse_digits(10) is none { return none }
  before.strip_suffix(" ")
}
