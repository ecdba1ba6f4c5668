import ../helpers/floors { moon_floor }

fn bests_in(text: Str) -> Text {
  Records.from_text(text).map(it => json.encode(it.best)) else "unreadable"
}

test "a best is dropped just when it isn't a whole number, or is under its par" {
  (key, value, kept) = each<(Text, Text, Int?)>(
    ("Two Slopes", "8", some(8)),
    ("Two Slopes", "8.0", some(8)),
    ("Two Slopes", "1e1", some(10)),
    ("Two Slopes", "9000000000", some(9_000_000_000)),
    ("Two Slopes", "7", none),
    ("Two Slopes", "-8", none),
    ("Two Slopes", "8.5", none),
    ("Two Slopes", `"8"`, none),
    ("Two Slopes", "1e999", none),
    ("The Floor of 2027-01-08", "14", some(14)),
    ("The Floor of 2027-01-08", "13", none),
    (built.key_of(moon_floor(), 4), "4", some(4)),
    (built.key_of(moon_floor(), 4), "3", none),
    ("A Chamber to Come", "1", some(1)),
  )

  text = `{"best":{"The First Step":4,` + "\"{key}\":{value}" + "}}"
  found = Records.from_text(text) else panic("it's unreadable")
  expect found.best.get("The First Step") == 4 and found.best.get(key) == kept
  expect is_sound(text) == (kept is not none)
}

test "a name that's repeated, or a value that's deeply nested, spoils nothing else" {
  expect bests_in(`{"best":{"Two Slopes":9,"Two Slopes":8,"Two Slopes":1}}`) == `{"Two Slopes":8}`
  deep = "[".repeat(500) + "]".repeat(500)
  expect bests_in(`{"best":{"Two Slopes":8,"Dead Weight":` + deep + "}}") == `{"Two Slopes":8}`
}

test "the bests and the last chamber entered don't depend on each other" {
  expect bests_in(`{"best":{"Two Slopes":8},"last_entered":7}`) == `{"Two Slopes":8}`
  text = `{"best":[8],"last_entered":"Two Slopes"}`
  expect Records.from_text(text)?.last_entered == "Two Slopes" and not is_sound(text)
}

test "text that isn't a JSON object can't be read" {
  text = each("", "not what was saved", "null", "[4]", `{"best":{"Two Slopes":8`)
  expect Records.from_text(text) is none and not is_sound(text)
}

test "records that the page has saved all still count" (over_par: List<u16>, last_entered: Text) {
  var saved = Records { last_entered }
  saved.best["The Floor of 2027-01-08"] = 19
  for index, chamber in chambers {
    if over_par.get(index) is some(over) { saved.best[chamber.key] = chamber.par + Int(over) }
  }

  expect Records.from_text(json.encode(saved)) == saved and is_sound(json.encode(saved))
}

expect is_sound(`{}`) and is_sound(`{"best":null}`)
