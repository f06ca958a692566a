// These tests run the real main on a simulated machine.
import json
import server/scenarios { CommandResult, run_command, write_file }
import ./halls { flat, straight }

// Runs a test's commands on a machine that has this hall in hall.json.
fn with_hall(described: hall.Hall, scene: fn()) {
  scenarios.run(main, autostart: false, files: [("hall.json", json.encode(described))], scene)
}

fn refusal(exit_code: Int, message: Str) -> CommandResult {
  CommandResult { exit_code, stderr: "projectors: {message}\n" }
}

fn two_projectors() -> hall.Hall {
  hall.Hall {
    ..flat([straight("a", -1.55), straight("b", 1.55, 2400.0)]),
    picture: hall.Proportions { wide: 5, high: 2 },
  }
}

test "it says where the picture goes" with scenarios {
  expected = """
    Picture:    7.00 m wide and 2.80 m high (5:2)
    Left edge:  1.50 m along the wall, which is 10.00 m long
    Lower edge: 0.60 m above the floor
    Brightness: 100.0 lux, limited by a
      a gives 49% of the light
      b gives 51% of the light
      stray lights none of the picture, so check its position and aim

    """

  var described = two_projectors()
  described.projectors.push(straight("stray", 20.0))
  with_hall(described, () => {
    expect run_command("hall.json") == CommandResult { stdout: expected }
  })
}

test "it exits with 1 if no picture fits" with scenarios {
  with_hall(flat([straight("a", 20.0)]), () => {
    expect run_command("hall.json") == refusal(1, "{picture.NothingFits {}}")
  })
}

test "it exits with 2 if the hall can't be used" with scenarios {
  with_hall(hall.Hall { ..two_projectors(), sample_spacing: 0.001 }, () => {
    expect run_command("hall.json")
      == refusal(2, "the wall would have more than 25,000,000 samples, so raise sample_spacing")
    expect run_command("x") == refusal(2, `"x": no such file or folder`)
    write_file("empty.json", "\{}")
    expect run_command("empty.json") == refusal(2, `"wall": is needed`)
  })
}
