const oven = `{"name": "Big", "trays": 4, "heats_per_minute": 10, "cools_per_minute": 5}`
const bake = `{"task": "Bake", "kind": "bake", "minutes": 30, "celsius": 180}`
const pie = `{"name": "Pie", "portions": 8, "portions_per_tray": 4, "recipe": [` + bake + `]}`

fn sample() -> Text {
  `{"serve_at": "18:30", "cooks": ["Ana"], "ovens": [` + oven + `], "dishes": [` + pie + `]}`
}

// What's wrong with the sample, after one piece of it is replaced.
fn complaint(piece: Str, replacement: Str) -> Text {
  _ = read(sample().replace(piece, replacement)) catch e { return "{e}" }
  "accepted"
}

test "a menu is read, and a step may not wait, be held or stay in unless it says so" {
  menu = read(sample())
  expect menu.serving_minute() == 18 * 60 + 30
  expect menu.dishes[0].recipe == [
    RecipeStep {
      task: "Bake",
      kind: :bake,
      minutes: 30,
      minutes_per_tray: 0,
      celsius: 180,
      may_wait: 0,
      may_hold: 0,
      stays_in: false,
    },
  ]
}

test "serving time is on the 24-hour clock" {
  expect complaint("18:30", each("24:00", "18:60", "6:00", "6pm", "-1:00", ""))
    .contains("must be a time such as 18:00")
}

test "a mistake in a value is reported with its place" {
  expect complaint(`"trays": 4`, `"trays": 0`).contains("ovens[0].trays")
  expect complaint("180", "20").contains("dishes[0].recipe[0].celsius")
  expect complaint(`"minutes": 30`, `"minutes": 0`).contains("must take at least a minute")
  expect complaint(`"minutes": 30`, `"minutes": 30, "may_wiat": 5`).contains("may_wiat")
  expect complaint(`"bake"`, `"rest"`).contains("must have celsius if it's a bake")
  expect complaint(`, "celsius": 180`, "").contains("must have celsius if it's a bake")
  expect complaint(bake, "").contains("must have a step")
  expect complaint("Ana", each(" ", `A\nna`)).contains("must be one line of text")
}

test "a menu needs a cook, a dish, and an oven if anything is baked" {
  expect complaint(`"Ana"`, "") == "there are no cooks"
  expect complaint(pie, "") == "there are no dishes"
  expect complaint(oven, "") == "there's no oven to bake Pie in"
}

const brown = `{"task": "Brown", "kind": "bake", "minutes": 4, "celsius": 220, "stays_in": true}`
const cool = `{"task": "Cool", "kind": "rest", "minutes": 5}`

test "only a bake can stay in, straight after a bake that allows no wait" {
  expect complaint(bake, "{bake}, {brown}, {brown}") == "accepted"
  expect complaint(bake, cool.replace("5", `5, "stays_in": false`)) == "accepted"

  recipe = each(
    "{brown}",
    "{cool}, {brown}",
    "{bake}, {cool}, {brown}",
    "{bake}, {cool.replace("5", `5, "stays_in": true`)}",
    "{bake.replace("180", `180, "may_wait": 1`)}, {brown}",
  )

  expect complaint(bake, recipe)
    == `"dishes[0].recipe": can only have stays_in on a bake that follows a bake with no wait`
}

// What's wrong with a pie of this many trays that ends with this step, if there's a second oven.
fn complaint_about_turn(trays: Int, step: Str, other_trays: Int, other_heats: Int) -> Text {
  other = """
    \{"name": "Other", "trays": {other_trays}, "heats_per_minute": {other_heats}, "cools_per_minute": 5}
    """

  browned =
    pie.replace(bake, "{bake}, {step}").replace(`"portions": 8`, "\"portions\": {trays * 4}")
  complaint("{oven}], \"dishes\": [{pie}", "{oven}, {other}], \"dishes\": [{browned}")
}

const no_oven = "a batch of Pie has no oven that's both large enough and quick enough for its turns"

// The big oven takes four minutes over the turn.
test "one oven has to be both large enough for a batch and quick enough for its turns" {
  hurried = brown.replace(`"minutes": 4`, `"minutes": 3`)
  expect complaint_about_turn(2, brown, other_trays: 1, other_heats: 1) == "accepted"
  expect complaint_about_turn(2, hurried, other_trays: 2, other_heats: 14) == "accepted"
  expect complaint_about_turn(2, hurried, other_trays: 2, other_heats: 13) == no_oven
  expect complaint_about_turn(2, hurried, other_trays: 1, other_heats: 14) == no_oven
}

// Only the other oven is quick enough to turn up, and only the big one to turn down.
test "one oven has to make all of a batch's turns, even if it comes out between them" {
  up = brown.replace(`"minutes": 4`, `"minutes": 3`)
  down = brown.replace("220", "160")
  other = `{"name": "Other", "trays": 4, "heats_per_minute": 14, "cools_per_minute": 4}`
  source = sample().replace(oven, "{oven}, {other}")
  expect read(source.replace(bake, "{bake}, {each(up, down)}")).dishes.size == 1
  expect read(
    source.replace(bake, "{bake}, {up}, {cool}, {bake}, {down}")
  ) fails MenuError.turns_too_fast("Pie")
}

test "both sizes of batch in an uneven split need an oven for their turns" {
  by_the_tray = brown.replace(`"minutes": 4`, `"minutes": 0, "minutes_per_tray": 1`)
  expect complaint_about_turn(8, by_the_tray, other_trays: 2, other_heats: 14) == "accepted"
  expect complaint_about_turn(7, by_the_tray, other_trays: 2, other_heats: 14) == no_oven
  expect complaint_about_turn(7, by_the_tray, other_trays: 3, other_heats: 14) == "accepted"

  hurried = brown.replace(`"minutes": 4`, `"minutes": 3`)
  expect complaint_about_turn(6, hurried, other_trays: 3, other_heats: 14) == "accepted"
  expect complaint_about_turn(7, hurried, other_trays: 3, other_heats: 14) == no_oven
}

test "max_trays is a whole number from 1 to 65,535" {
  expect complaint(`"recipe"`, "\"max_trays\": {each("1", "65535")}, \"recipe\"") == "accepted"

  wrong = each("0", "-1", "65536", "2.5", "1e30", "99999999999999999999", `"2"`)
  expect complaint(`"recipe"`, "\"max_trays\": {wrong}, \"recipe\"").contains("dishes[0].max_trays")
}

test "a batch that max_trays makes too brief for its turn is refused" {
  by_the_tray = brown.replace(`"minutes": 4`, `"minutes": 0, "minutes_per_tray": 2`)
  expect complaint("{bake}]", "{bake}, {by_the_tray}], \"max_trays\": 2") == "accepted"
  expect complaint("{bake}]", "{bake}, {by_the_tray}], \"max_trays\": 1") == no_oven
}

const cupboard =
  `{"name": "Box", "trays": 6, "celsius": 63, "heats_per_minute": 2, "cools_per_minute": 1}`

fn complaint_about_cupboard(piece: Str, replacement: Str) -> Text {
  complaint(`"dishes"`, "\"cupboard\": {cupboard.replace(piece, replacement)}, \"dishes\"")
}

test "a cupboard has an oven's fields, and a temperature that's safe for food" {
  expect complaint_about_cupboard("63", each("63", "65535")) == "accepted"
  expect complaint_about_cupboard("63", each("62", "20", "-1", "65536"))
    .contains("cupboard.celsius")
  expect complaint_about_cupboard(`"celsius": 63, `, "").contains("celsius")
  expect complaint_about_cupboard(`"trays": 6`, `"trays": 0`).contains("cupboard.trays")
  expect complaint_about_cupboard(`"trays": 6`, `"trays": 6, "shelves": 2`)
    .contains("isn't allowed here")
}

test "a cupboard's min_saving is a whole number of minutes from 1 to 65,535" {
  expect complaint_about_cupboard("63", "63, \"min_saving\": {each("1", "65535")}") == "accepted"

  wrong = each("0", "-1", "65536", "7.5", "1e30", "99999999999999999999", `"7"`)
  expect complaint_about_cupboard("63", "63, \"min_saving\": {wrong}")
    .contains("cupboard.min_saving")
}

test "a cupboard can't have an oven's name, though it may have a cook's or a dish's" {
  expect complaint_about_cupboard("Box", each("Big", " BIG ", "B\u{ad}ig"))
    .ends_with("is used twice")
  expect complaint_about_cupboard("Box", each("Ana", "Pie")) == "accepted"
}

test "a bake can't be held if its next step stays in, even where there's no cupboard" {
  held = bake.replace("180", `180, "may_hold": 1`)
  expect complaint(bake, "{held}, {brown}")
    == `"dishes[0].recipe": can't have may_hold on a bake whose next step has stays_in`
  expect complaint(bake, "{held.replace(`"may_hold": 1`, `"may_hold": 0`)}, {brown}") == "accepted"
  expect complaint(bake, "{held}, {bake}, {brown.replace("220", `220, "may_hold": 9`)}")
    == "accepted"
}

test "two cooks, ovens or dishes can't share a name" {
  twin = each(`"Ana"`, oven, pie)
  expect complaint(twin, "{twin}, {twin}").ends_with("is used twice")
}

// What's wrong with a menu that has the pie, and another dish with this name.
fn complaint_beside_pie(name: Str) -> Text { complaint(pie, "{pie}, {pie.replace("Pie", name)}") }

test "a dish can't have a name that the sheets might give to a batch of another" {
  expect complaint_beside_pie("Pie (1 of 2)")
    == `the name "Pie (1 of 2)" could be taken for a batch of another dish`
  expect complaint_beside_pie(each("Tart (1 of 2)", "Pie (vegan)", "Pie (best of all)", "Pie (2)"))
    == "accepted"
}

test "a stray space doesn't make a second pie" {
  expect complaint_beside_pie("Pie ") == `the name "Pie " is used twice`
  expect complaint_beside_pie("Pie (1 of 2) ")
    == `the name "Pie (1 of 2) " could be taken for a batch of another dish`
}

// Ways to type a name that a reader would take for the same one.
table Spelling | typed: Str {
  plain        | "Rosé pie"
  space_after  | "Rosé pie "
  space_before | " Rosé pie"
  two_spaces   | "Rosé  pie"
  no_break     | "Rosé\u{a0}pie"
  zero_width   | "Rosé pie\u{200b}"
  soft_hyphen  | "Ro\u{ad}sé pie"
  loose_accent | "Rose\u{301} pie"
  capitals     | "ROSÉ PIE"
}

// What's wrong with the sample, if it has two cooks, ovens or dishes with these names.
fn complaint_about_pair(a: Str, b: Str) -> Text {
  (entry, name) = each((`"Ana"`, "Ana"), (oven, "Big"), (pie, "Pie"))
  complaint(entry, "{entry.replace(name, a)}, {entry.replace(name, b)}")
}

test "names that read the same are one name, however each is typed" {
  expect complaint_about_pair(each(Spelling.all).typed, each(Spelling.all).typed)
    .ends_with("is used twice")
}

test "names that read differently are accepted" {
  expect complaint_about_pair(each(Spelling.all).typed, each("Rose pie", "Rosépie", "Rosé pie 2"))
    == "accepted"
}

test "a dish can't read like a batch of another, however each is typed" {
  whole = pie.replace("Pie", each(Spelling.all).typed)
  numbers = each(" (1 of 2)", "  (1 of 2) ", " (1\u{a0}OF 2)")
  batch = pie.replace("Pie", "{each(Spelling.all).typed}{numbers}")
  expect complaint(pie, "{whole}, {batch}").ends_with("could be taken for a batch of another dish")
}

test "a damaged file is read or refused, without a panic" (position: u16, new_byte: u8?) {
  var source = sample().into_bytes()
  at = Int(position) % source.size
  if new_byte is some(byte) { source[at] = byte } else { source.truncate(at) }
  menu = read(source) catch _ { return }
  expect 0 <= menu.serving_minute() < 24 * 60
}
