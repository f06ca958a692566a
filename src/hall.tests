const example: Str = embed "../examples/hall.json"

// The message for the example with one piece of its text replaced.
fn complaint(piece: Str, replacement: Str) -> Text {
  _ = parse(example.replace(piece, replacement)) catch e { return "{e}" }
  "accepted"
}

test "the example is read, and what it leaves out gets a default" {
  hall = parse(example)
  expect hall.projectors.map(projector => projector.lumens) == [3000.0, 4200.0, 2400.0]
  expect hall.wall.points[1].bulge == 1.5
  expect hall.sample_spacing == 0.02 and hall.least_lux == 0.0 and hall.least_percent == 0
  expect hall.projectors[1].lens_shift == 0.0 and hall.projectors[1].gamma == 2.2
}

test "the picture is 16:9 unless the file says otherwise" {
  hall = parse(example.replace(`"picture": {"wide": 3, "high": 1},`, ""))
  expect hall.picture == Proportions { wide: 16, high: 9 }
}

test "a misspelled field is refused" {
  expect complaint("pillars", "pilars")
    == "line 7: pilars isn't allowed here. Did you mean pillars?"
}

test "a number out of range is refused, with its place" {
  expect complaint("4200", "0") == `"projectors[1].lumens": must be above 0, and at most a million`
  expect complaint("4.4", "4400") == `"pillars[0].y": must be from -1000 to 1000 meters`
  expect complaint(`"high": 1`, `"high": 0`) == `"picture.high": must be 1 to 1000000`
}

test "least_lux is a number from 0 to a million" {
  for value in ["0", "0.05", "1000000"] {
    expect complaint(`"seat"`, "\"least_lux\": {value}, \"seat\"") == "accepted"
  }

  for value in ["-0.001", "1000000.1", "1e999", `"30"`, "null", "true", "[30]"] {
    expect complaint(`"seat"`, "\"least_lux\": {value}, \"seat\"").contains("least_lux")
  }
}

test "least_percent is a whole number from 0 to 20" {
  for value in ["0", "1", "20"] {
    expect complaint(`"seat"`, "\"least_percent\": {value}, \"seat\"") == "accepted"
  }

  for value in ["-1", "21", "2.5", "1e99", "99999999999999999999", `"5"`, "null", "true", "[5]"] {
    expect complaint(`"seat"`, "\"least_percent\": {value}, \"seat\"").contains("least_percent")
  }
}

test "a wall that has no shape is refused" {
  expect complaint(`"top": 4`, `"top": 0.6`) == `"wall": bottom must be at least 0, and below top`
  expect complaint(`{"x": -5, "y": 6}, `, "") == `"wall.points": must have at least two points`
  expect complaint(`"x": -5`, `"x": 5`).ends_with("at least a millimeter from the one before")
  expect complaint(`"x": -5`, `"bulge": 1, "x": -5`).ends_with("so not on the first")
}

test "a name can't lead to another folder, or to another projector's files" {
  expect complaint("middle", each("../up", "", "a b")).ends_with("letters, digits, - and _")
  expect complaint("middle", "LEFT").ends_with("a name of its own, even ignoring case")
}

test "a projector can't stand inside a pillar" {
  expect complaint(`"x": 1.4, "y": 1.2`, `"x": -1.7, "y": 4.4`)
    == "the projector right is inside a pillar"
}
