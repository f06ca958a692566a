// What the real main refuses, on a simulated machine. The tests of report, output and old_frames
// run it too, by `with_hall`.
import json
import server/scenarios { CommandResult, read_file_bytes, run_command, write_file }
import ./halls { borrowed, flat, lone_projector, straight, two_projectors, with_sliver }
import ./photos { alps }

// Runs a test's commands on a machine that has this hall in hall.json.
pub fn with_hall(described: hall.Hall, scene: fn()) {
  scenarios.run(main, autostart: false, files: [("hall.json", json.encode(described))], scene)
}

fn refusal(exit_code: Int, message: Str) -> CommandResult {
  CommandResult { exit_code, stderr: "projectors: {message}\n" }
}

const nothing_fits =
  "no picture fits in the light: check the aims, and that the wall's points run from left to right"

const too_many_samples = "the wall would have more than 25,000,000 samples, so raise sample_spacing"

// Exit 1: no picture fits

test "it exits with 1 if no picture fits" with scenarios {
  with_hall(flat([straight("a", 20.0)]), () => {
    expect run_command("hall.json out") == refusal(1, nothing_fits)
  })
}

test "if no picture has least_lux, it suggests lowering that, and saves nothing" with scenarios {
  with_hall(lone_projector(least_lux: 100.1), () => {
    expect run_command("hall.json out") == refusal(1, "{nothing_fits}, or lower least_lux")
    for name in ["a-grid", "a-mask", "preview"] { expect read_file_bytes("out/{name}.ppm") is none }
  })
}

test "no picture fits on a wall whose points run from right to left" with scenarios {
  with_hall(halls.along([(2.0, 6.0), (-2.0, 6.0)], [borrowed("a", 0.0)]), () => {
    expect run_command("hall.json out") == refusal(1, nothing_fits)
  })
}

// Exit 2: the hall can't be used

test "it exits with 2 if the hall can't be used" with scenarios {
  with_hall(hall.Hall { ..two_projectors(), sample_spacing: 0.001 }, () => {
    expect run_command("hall.json out") == refusal(2, too_many_samples)
    expect run_command("x out") == refusal(2, `"x": no such file or folder`)
    write_file("empty.json", "\{}")
    expect run_command("empty.json out") == refusal(2, `"wall": is needed`)
  })
}

test "it exits with 2 when least_lux is out of range" with scenarios {
  described = lone_projector(least_lux: 7.0)
  with_hall(described, () => {
    write_file("hall.json", json.encode(described).replace(`"least_lux":7`, `"least_lux":-1`))
    expect run_command("hall.json out")
      == refusal(2, `"least_lux": must be from 0 to 1,000,000 lux`)
  })
}

test "it exits with 2 unless least_percent is a whole number from 0 to 20" with scenarios {
  with_hall(with_sliver(7), () => {
    for value in ["21", "2.5"] {
      source = json.encode(with_sliver(7))
      write_file("hall.json", source.replace(`"least_percent":7`, "\"least_percent\":{value}"))
      result = run_command("hall.json out")
      expect result.exit_code == 2 and result.stdout == ""
      expect result.stderr.contains("least_percent")
    }
  })
}

test "it exits with 2 for a projector inside a pillar" with scenarios {
  pillar = hall.Pillar { x: 0.1, y: 0.0, diameter: 0.4 }
  with_hall(hall.Hall { ..halls.screen([borrowed("a", 0.0)]), pillars: [pillar] }, () => {
    expect run_command("hall.json out") == refusal(2, "the projector a is inside a pillar")
  })
}

test "it exits with 2 for a misspelled field" with scenarios {
  pillar = hall.Pillar { x: 0.0, y: 3.0, diameter: 0.25 }
  described = hall.Hall { ..halls.screen([borrowed("a", 0.0)]), pillars: [pillar] }
  with_hall(described, () => {
    write_file("hall.json", json.encode(described).replace("pillars", "pilars"))
    expect run_command("hall.json out")
      == refusal(2, "line 1: pilars isn't allowed here. Did you mean pillars?")
  })
}

test "it exits with 2 for a long wall with samples a millimeter apart" with scenarios {
  long = halls.along([(-10.0, 6.0), (10.0, 6.0)], [borrowed("a", 0.0)])
  with_hall(hall.Hall { ..long, sample_spacing: 0.001 }, () => {
    expect run_command("hall.json out") == refusal(2, too_many_samples)
  })
}

// Exit 2: a photo or an option can't be used

test "a bad photo gives exit 2 even if no picture fits, and nothing is saved" with scenarios {
  with_hall(lone_projector(least_lux: each(0.0, 100.1)), () => {
    write_file("good.ppm", alps)
    write_file("short.ppm", "P6\n2 2\n255\nabcdefghijk")
    write_file("bright.ppm", "P3\n1 1\n255\n0 256 0\n")
    expect run_command("hall.json out good.ppm short.ppm")
      == refusal(2, "the photo short.ppm is cut short")
    expect run_command("hall.json out bright.ppm")
      == refusal(2, "the photo bright.ppm has a value above its largest")
    expect run_command("hall.json out good.ppm gone.ppm")
      == refusal(2, `"gone.ppm": no such file or folder`)
    for name in ["a-grid", "a-mask", "preview", "a/001", "preview-001"] {
      expect read_file_bytes("out/{name}.ppm") is none
    }
  })
}

test "it exits with 2 unless --crop is a whole number from 0 to 100" with scenarios {
  with_hall(lone_projector(), () => {
    write_file("alps.ppm", alps)
    for crop in ["101", "-1", "5.5", "1e1", "0x10", "1_0", "40%", "some"] {
      result = run_command("--crop {crop} hall.json out alps.ppm")
      expect result.exit_code == 2 and result.stdout == "" and result.stderr.contains("crop")
    }
  })
}

test "it takes up to 999 photos" with scenarios {
  with_hall(lone_projector(least_lux: 100.1), () => {
    write_file("p", alps)
    expect run_command("hall.json out" + " p".repeat(999)).exit_code == 1
    result = run_command("hall.json out" + " p".repeat(1000))
    expect result.exit_code == 2 and result.stderr.contains("at most 999 photos")
  })
}
