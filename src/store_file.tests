import tasks
import ./samples { dosed_file, dosed_store, small_file, small_store }

test "names become positions, and the calendar includes both of its ends" {
  corner = small_store()
  expect corner.calendar_days == 28
  expect "{corner.date(27)}" == "2027-03-28"
  expect store.weekday_of(corner.date(0)) == :monday and store.weekday_of(corner.date(6)) == :sunday
  expect corner.stocks.map(stock => stock.tank) == [0, 1]
  expect corner.orders.map(order => order.stock) == [0, 1]
}

// Each value differs from the others and from its default, so that none can stand in for another.
const full_file = """
  \{
  "store": "Harbor",
  "first_day": "2028-02-20", "last_day": "2028-03-05", "opening_day": "2028-03-01",
  "look_ahead_days": 33,
  "delivery_days": ["friday", "sunday"],
  "water": \{ "temperature_c": 22.5, "ph": 6.9 },
  "tap_water": \{ "ammonia": 0.11, "nitrite": 0.03, "nitrate": 8 },
  "limits": \{ "ammonia": 0.75, "free_ammonia": 0.0125, "nitrite": 0.3, "nitrate": 55 },
  "filter": \{ "liters": 140, "rated_food_grams_per_day": 35, "seeded_percent": 4 },
  "water_changes": \{ "percent": 30, "days": ["wednesday"], "trigger_percent": 65 },
  "ammonia_dosing": \{ "level": 2.5, "mg_per_ml": 45, "days": ["tuesday", "saturday"],
    "until": "2028-02-29", "pause_nitrite": 3.5, "final_change_percent": 70 },
  "food_protein_percent": 47.5,
  "tanks": [
    \{ "name": "Spare", "liters": 60, "flow_liters_per_hour": 90 },
    \{ "name": "Wall", "liters": 210, "flow_liters_per_hour": 630, "fish": [
      \{ "species": "Molly", "food_mg_per_fish": 28, "sold_per_week": 9 },
      \{ "species": "Barb", "food_mg_per_fish": 17 }
    ] }
  ],
  "deliveries": [
    \{ "tank": "Wall", "species": "Barb", "bags": 3, "fish_per_bag": 14,
      "earliest": "2028-02-25", "latest": "2028-03-03" },
    \{ "tank": "Wall", "species": "Molly", "bags": 5, "fish_per_bag": 6 },
    \{ "tank": "Wall", "species": "Molly", "bags": 2, "fish_per_bag": 7, "confirmed": "2028-03-02" }
  ]
  }
  """

fn date_in_2028(month: Int, day: Int) -> time.Date {
  time.Date.of(2028, month, day) else panic("not a date")
}

test "every field of the file reaches the store" {
  expect read(full_file) == Store {
    name: "Harbor",
    first_day: date_in_2028(2, 20),
    calendar_days: 15,
    opening_day: date_in_2028(3, 1),
    look_ahead_days: 33,
    delivery_days: [:friday, :sunday],
    conditions: Conditions { temperature_c: 22.5, ph: 6.9 },
    tap_water: TapWater { ammonia: 0.11, nitrite: 0.03, nitrate: 8 },
    limits: Limits { ammonia: 0.75, free_ammonia: 0.0125, nitrite: 0.3, nitrate: 55 },
    filter: Filter { liters: 140, rated_food_grams_per_day: 35, seeded_percent: 4 },
    water_changes: WaterChanges { percent: 30, days: [:wednesday], trigger_percent: 65 },
    dosing: Dosing {
      level: 2.5,
      mg_per_ml: 45,
      days: [:tuesday, :saturday],
      until: date_in_2028(2, 29),
      pause_nitrite: 3.5,
      final_change_percent: 70,
    },
    food_protein_percent: 47.5,
    tanks: [
      Tank { name: "Spare", liters: 60, flow_liters_per_hour: 90 },
      Tank { name: "Wall", liters: 210, flow_liters_per_hour: 630 },
    ],
    stocks: [
      Stock { tank: 1, species: "Molly", food_mg_per_fish: 28, sold_per_week: 9 },
      Stock { tank: 1, species: "Barb", food_mg_per_fish: 17, sold_per_week: 0 },
    ],
    orders: [
      Order {
        stock: 1,
        bags: 3,
        fish_per_bag: 14,
        earliest: date_in_2028(2, 25),
        latest: date_in_2028(3, 3),
      },
      Order { stock: 0, bags: 5, fish_per_bag: 6, earliest: none, latest: none },
      Order {
        stock: 0,
        bags: 2,
        fish_per_bag: 7,
        earliest: none,
        latest: none,
        confirmed: date_in_2028(3, 2),
      },
    ],
  }
}

test "a field that's left out takes the default in README.md" {
  corner = small_store()
  expect corner.food_protein_percent == 40
  expect corner.water_changes.trigger_percent == 50
  expect corner.filter.seeded_percent == 0
  expect corner.tap_water == TapWater { ammonia: 0, nitrite: 0, nitrate: 0 }
  expect corner.dosing is none
  expect dosed_store().dosing is some(dosing)
    and dosing.pause_nitrite == 5
    and dosing.final_change_percent == 75
}

test "a species that's in two tanks is two stocks, and names ignore case" {
  file = small_file.replace("Goldfish", "Danio").replace(`"tank": "Low"`, `"tank": "low "`)
  expect read(file).orders.map(order => order.stock) == [0, 1]
}

test "a delivery's species ignores case and outer spaces" {
  expect read(small_file.replace(`"Danio", "bags"`, `" DANIO", "bags"`)) == small_store()
}

test "comments, trailing commas and a byte-order mark are allowed" {
  file = "\u{feff}// A comment\n" + small_file.replace(`"tuesday"`, `"tuesday",`)
  expect read(file) == small_store()
}

fn complaint_about(file: Str) -> Text {
  _ = read(file) catch e { return e.message }
  "accepted"
}

// The message for the small file with one change.
fn complaint(from: Str, to: Str) -> Text { complaint_about(small_file.replace(from, to)) }

test complaint {
  `"temperature_c": 25`, `"temperature_c": 77` => "water.temperature_c: line 8: must be 0 to 40"
  `"liters": 200`, `"liters": 0`               => "tanks[1].liters: line 15: must be above 0"
  `"liters": 200`, `"liters": NaN`             => "tanks[1].liters: line 15: must be a number"
  `"bags": 4`, `"bags": 2.5`                   => "deliveries[0].bags: line 19: must be a whole number"
  `"bags": 4`, `"bags": 0`                     => "deliveries[0].bags: line 19: must be at least 1"
  `"nitrite": 0.5, `, ""                       => "limits.nitrite: line 9: is needed"
  "sold_per_week", "sold"                      => "tanks[0].fish[0].sold: line 14: the name at column 60 isn't allowed here. Did you mean sold_per_week?"
  `"Corner",`, `"Corner"`                      => "the file must be JSON, but has a syntax error at line 3, column 1"
  `"2027-03-01"`, "3/1/2027"                   => "the file has a stray '/', or a comment that isn't closed, at line 3, column 15"
  `"Corner"`, `" "`                            => "store: line 2: can't be blank"
  `: 7,`, `: 7, "food_protein_percent": 0,`    => "food_protein_percent: line 6: must be above 0"
  "2027-03-28", "2027-02-28"                   => "last_day: is before first_day"
  "2027-03-28", "2027-03-01"                   => "accepted"
  "2027-03-28", "2029-02-28"                   => "accepted"
  "2027-03-28", "2029-03-01"                   => "last_day: makes a calendar of 732 days, and the most is 731"
  "2027-03-28", "2072-03-28"                   => "last_day: makes a calendar of 16465 days, and the most is 731"
  "2027-03-15", "2027-02-28"                   => "opening_day: is before first_day, and a store that's already open should enter its first_day"
  "2027-03-15", "2027-03-01"                   => "accepted"
  "2027-03-15", "2028-03-15"                   => "accepted"
  `: 7,`, `: 365,`                             => "accepted"
  `: 7,`, `: 366,`                             => "look_ahead_days: must be at most 365"
  `: 7,`, `: 9223372036854775807,`             => "look_ahead_days: must be at most 365"
  `"name": "Low"`, `"name": "TOP"`             => "tanks[1].name: there's already a tank named TOP"
  `300 }]`, `300 }, { "species": "goldfish", "food_mg_per_fish": 1 }]` => "tanks[1].fish[1].species: goldfish is listed twice"
  `"tank": "Low"`, `"tank": "Side"`            => "deliveries[1].tank: there's no tank named Side"
  `"tank": "Low"`, `"tank": "Top"`             => "deliveries[1].species: tank Top doesn't list Goldfish"
  `"bags": 2`, `"bags": 2, "earliest": "2027-03-09", "latest": "2027-03-08"` => "deliveries[1].latest: is before earliest"
  `"bags": 2`, `"bags": 2, "earliest": "2027-03-09", "latest": "2027-03-09"` => "accepted"
  `"bags": 2`, `"bags": 614891469123651720`    => "deliveries[1]: that's too many fish to count"
}

// The message for the dosed file with one change.
fn dosing_complaint(from: Str, to: Str) -> Text {
  expect dosed_file.contains(from)
  complaint_about(dosed_file.replace(from, to))
}

test dosing_complaint {
  `"level": 2`, `"level": 0`                  => "ammonia_dosing.level: line 12: must be above 0"
  `"level": 2`, `"level": 0.5`                => "ammonia_dosing.level: must be above limits.ammonia"
  `"level": 2`, `"level": 0.5001`             => "accepted"
  `"level": 2`, `"level": 5`                  => "accepted"
  `"level": 2`, `"level": 5.0001`             => "ammonia_dosing.level: line 12: must be at most 5"
  `"level": 2,`, ""                           => "ammonia_dosing.level: line 12: is needed"
  `_ml": 40`, `_ml": 0`                       => "ammonia_dosing.mg_per_ml: line 12: must be above 0"
  `"monday", "friday"`, ""                    => "ammonia_dosing.days: line 12: needs at least one weekday"
  "2027-03-12", "2027-02-28"                  => "ammonia_dosing.until: is before first_day"
  "2027-03-12", "2027-03-01"                  => "accepted"
  "2027-03-12", "2027-03-27"                  => "accepted"
  "2027-03-12", "2027-03-28"                  => "ammonia_dosing.until: must be before last_day"
  `-12"`, `-12", "pause_nitrite": 0`          => "ammonia_dosing.pause_nitrite: line 12: must be above 0"
  `-12"`, `-12", "final_change_percent": 100` => "accepted"
  `-12"`, `-12", "final_change_percent": 101` => "ammonia_dosing.final_change_percent: line 12: must be 0 to 100"
  `"monday", "thursday"`, ""                  => "ammonia_dosing.final_change_percent: must be 0 if water_changes.days is empty"
}

test "a misspelled field or weekday of the dosing is named in full" {
  expect dosing_complaint(`-12"`, `-12", "pause": 3`).starts_with("ammonia_dosing.pause: ")
  expect dosing_complaint("friday", "fri").starts_with("ammonia_dosing.days[1]: ")
}

test "dosing with no final change needs no water change days" {
  file = dosed_file.replace(`"monday", "thursday"`, "")
  expect read(file.replace(`-12"`, `-12", "final_change_percent": 0`)).dosing is not none
}

test "a dosing of null is the same as none" {
  expect read(small_file.replace(`"tanks"`, `"ammonia_dosing": null, "tanks"`)) == small_store()
}

// The message for the small file, if its second delivery ends with `"confirmed":` and this.
fn confirmed_complaint(rest: Str) -> Text {
  complaint(`"fish_per_bag": 15`, `"fish_per_bag": 15, "confirmed": ` + rest)
}

test confirmed_complaint {
  `"2027-02-28"`                                   => "deliveries[1].confirmed: is before first_day"
  `"2027-03-01"`                                   => "accepted"
  `"2027-03-28"`                                   => "accepted"
  `"2027-03-29"`                                   => "deliveries[1].confirmed: is after last_day"
  `"2027-03-10", "earliest": null, "latest": null` => "accepted"
  `null, "latest": "2027-03-20"`                   => "accepted"
}

test "a confirmed delivery can't have an earliest or a latest date" {
  dates = each(
    `"earliest": "2027-03-10"`,
    `"latest": "2027-03-20"`,
    `"earliest": "2027-03-09", "latest": "2027-03-08"`,
  )
  expect confirmed_complaint(`"2027-03-10", ` + dates)
    == "deliveries[1].confirmed: can't be given with earliest or latest"
}

test "a confirmed value that isn't a date is named in full" {
  value = each(
    "true",
    "20270310",
    "[]",
    `{}`,
    `""`,
    `"wednesday"`,
    `"2027-02-30"`,
    `"2027-3-10"`,
    `"2027-03-10T09:00:00Z"`,
  )
  expect confirmed_complaint(value).starts_with("deliveries[1].confirmed: line 20: ")
}

test "a confirmed date of null is the same as none" {
  expect read(small_file.replace(`"bags"`, `"confirmed": null, "bags"`)) == small_store()
}

test "last_day is named if the look-ahead is too long as well" {
  file = small_file
    .replace("2027-03-28", each("2027-02-28", "2029-03-01", "9999-12-31"))
    .replace(": 7,", each(": 366,", ": 9223372036854775807,"))
  expect complaint_about(file).starts_with("last_day: ")
}

test "an opening day before the first day is only reported if the file has no other mistake" {
  (from, to) = each(
    ("2027-03-28", "2027-02-28"),
    (": 7,", ": 366,"),
    ("2027-03-12", "2027-03-28"),
    (`"bags": 2`, `"bags": 2, "confirmed": "2027-03-29"`),
    (`"name": "Low"`, `"name": "TOP"`),
    (`"tank": "Low"`, `"tank": "Side"`),
  )
  opens_early = dosed_file.replace("2027-03-15", "2026-03-15")
  expect complaint_about(opens_early).starts_with("opening_day: ")
  expect complaint_about(opens_early.replace(from, to)) == dosing_complaint(from, to)
}

test "a look-ahead past the year 9999 is only blamed if the calendar is short enough" {
  file = small_file.replace("2027-03-28", "9999-12-25")
  expect complaint_about(file).starts_with("last_day: ")
  expect complaint_about(file.replace("2027-03", "9999-12"))
    == "look_ahead_days: runs past the year 9999"
}

test "a comment may stand at any space, and a broken one is reported there" (choice: u16) {
  spaces = List.filled_by(small_file.size, at => at).filter(at => small_file[at].is_space())
  at = spaces[Int(choice) % spaces.size]
  (before, after) = (small_file[..at], small_file[at..])
  for comment in ["/* note */", "// note\n"] {
    expect read("{before}{comment}{after}") == small_store()
  }

  line = before.count("\n") + 1
  column = at - (before.find_last('\n') else -1)
  for broken in ["/* note", "/ note\n"] {
    expect complaint_about("{before}{broken}{after}")
      == "the file has a stray '/', or a comment that isn't closed, at line {line}, column {column}"
  }
}

test "a store needs a tank" {
  expect list_tanks_and_stocks([]) fails Mistake { message: "tanks: needs at least one tank" }
}

// Changes one byte of a valid file, or cuts the file there.
test "a damaged file is read or refused, and never hangs" (position: u16, new_byte: u8?) {
  var file = copy small_file.bytes
  index = Int(position) % file.size
  if new_byte is some(byte) { file[index] = byte } else { file.truncate(index) }
  tasks.isolated(limits: tasks.Limits { cpu: :total(1s), memory: 1 << 28 }, () => {
    _ = read(file) catch e { expect not e.message.is_empty() }
  })
}
