// These tests run the real main on a simulated machine.
import json
import server/scenarios { CommandResult, read_file, read_file_bytes, run_command, write_file }
import ./halls { borrowed, flat, lone_projector, round_wall, straight, two_projectors, with_sliver }
import ./output { saved }
import ./photos { alps, lake, tower }
import ./report { dim_warning, report_of, screen_place, square_light, square_place }

// Runs a test's commands on a machine that has this hall in hall.json.
pub fn with_hall(described: hall.Hall, scene: fn()) {
  scenarios.run(main, autostart: false, files: [("hall.json", json.encode(described))], scene)
}

fn refusal(exit_code: Int, message: Str) -> CommandResult {
  CommandResult { exit_code, stderr: "projectors: {message}\n" }
}

const nothing_fits =
  "no picture fits in the light: check the aims, and that the wall's points run from left to right"

test "it exits with 1 if no picture fits" with scenarios {
  with_hall(flat([straight("a", 20.0)]), () => {
    expect run_command("hall.json out") == refusal(1, nothing_fits)
  })
}

test "if no picture has least_lux, it suggests lowering that, and saves nothing" with scenarios {
  with_hall(lone_projector(least_lux: 100.1), () => {
    expect run_command("hall.json out") == refusal(1, "{nothing_fits}, or lower least_lux")
    for name in ["a-grid", "a-mask", "preview"] { expect read_file_bytes("out/{name}.ppm") is none }
  })
}

test "it exits with 2 when least_lux is out of range" with scenarios {
  described = lone_projector(least_lux: 7.0)
  with_hall(described, () => {
    write_file("hall.json", json.encode(described).replace(`"least_lux":7`, `"least_lux":-1`))
    expect run_command("hall.json out")
      == refusal(2, `"least_lux": must be from 0 to 1,000,000 lux`)
  })
}

const too_many_samples = "the wall would have more than 25,000,000 samples, so raise sample_spacing"

test "it exits with 2 if the hall can't be used" with scenarios {
  with_hall(hall.Hall { ..two_projectors(), sample_spacing: 0.001 }, () => {
    expect run_command("hall.json out") == refusal(2, too_many_samples)
    expect run_command("x out") == refusal(2, `"x": no such file or folder`)
    write_file("empty.json", "\{}")
    expect run_command("empty.json out") == refusal(2, `"wall": is needed`)
  })
}

test "no picture fits on a wall whose points run from right to left" with scenarios {
  with_hall(halls.along([(2.0, 6.0), (-2.0, 6.0)], [borrowed("a", 0.0)]), () => {
    expect run_command("hall.json out") == refusal(1, nothing_fits)
  })
}

test "it exits with 2 for a projector inside a pillar" with scenarios {
  pillar = hall.Pillar { x: 0.1, y: 0.0, diameter: 0.4 }
  with_hall(hall.Hall { ..halls.screen([borrowed("a", 0.0)]), pillars: [pillar] }, () => {
    expect run_command("hall.json out") == refusal(2, "the projector a is inside a pillar")
  })
}

test "it exits with 2 for a misspelled field" with scenarios {
  pillar = hall.Pillar { x: 0.0, y: 3.0, diameter: 0.25 }
  described = hall.Hall { ..halls.screen([borrowed("a", 0.0)]), pillars: [pillar] }
  with_hall(described, () => {
    write_file("hall.json", json.encode(described).replace("pillars", "pilars"))
    expect run_command("hall.json out")
      == refusal(2, "line 1: pilars isn't allowed here. Did you mean pillars?")
  })
}

test "it exits with 2 for a long wall with samples a millimeter apart" with scenarios {
  long = halls.along([(-10.0, 6.0), (10.0, 6.0)], [borrowed("a", 0.0)])
  with_hall(hall.Hall { ..long, sample_spacing: 0.001 }, () => {
    expect run_command("hall.json out") == refusal(2, too_many_samples)
  })
}

test "a bad photo gives exit 2 even if no picture fits, and nothing is saved" with scenarios {
  with_hall(lone_projector(least_lux: each(0.0, 100.1)), () => {
    write_file("good.ppm", alps)
    write_file("short.ppm", "P6\n2 2\n255\nabcdefghijk")
    write_file("bright.ppm", "P3\n1 1\n255\n0 256 0\n")
    expect run_command("hall.json out good.ppm short.ppm")
      == refusal(2, "the photo short.ppm is cut short")
    expect run_command("hall.json out bright.ppm")
      == refusal(2, "the photo bright.ppm has a value above its largest")
    expect run_command("hall.json out good.ppm gone.ppm")
      == refusal(2, `"gone.ppm": no such file or folder`)
    for name in ["a-grid", "a-mask", "preview", "a/001", "preview-001"] {
      expect read_file_bytes("out/{name}.ppm") is none
    }
  })
}

test "it exits with 2 unless --crop is a whole number from 0 to 100" with scenarios {
  with_hall(lone_projector(), () => {
    write_file("alps.ppm", alps)
    for crop in ["101", "-1", "5.5", "1e1", "0x10", "1_0", "40%", "some"] {
      result = run_command("--crop {crop} hall.json out alps.ppm")
      expect result.exit_code == 2 and result.stdout == "" and result.stderr.contains("crop")
    }
  })
}

test "it takes up to 999 photos" with scenarios {
  with_hall(lone_projector(least_lux: 100.1), () => {
    write_file("p", alps)
    expect run_command("hall.json out" + " p".repeat(999)).exit_code == 1
    result = run_command("hall.json out" + " p".repeat(1000))
    expect result.exit_code == 2 and result.stderr.contains("at most 999 photos")
  })
}

fn leftover_warning(last: Str) -> Text {
  "Warning: frames after {last} are left from an earlier show, so delete them."
}

test "a shorter show leaves the frames past its end alone, and warns of them" with scenarios {
  set_time_limit(120s)
  var market = "P3\n8 7\n9\n"
  for green in [0, 1, 3, 4, 6, 7, 9] {
    market.add([0, 1, 2, 3, 5, 6, 7, 9].map(red => "{red} {green} 4").join("  ") + "\n")
  }

  expected = """
    {square_place}
    {square_light}
    Photo 001:  2.90 m wide and 2.90 m high, 13% cut off, from market.ppm
    Photo 002:  2.90 m wide and 2.90 m high, 50% cut off, from trip/lake.ppm
    {leftover_warning("002")}

    """

  with_hall(lone_projector(), () => {
    write_file("market.ppm", market)
    write_file("trip/lake.ppm", lake)
    expect run_command("hall.json out market.ppm market.ppm market.ppm").exit_code == 0
    third = saved("a/003")
    expect run_command("--crop 100 hall.json out market.ppm trip/lake.ppm")
      == CommandResult { stdout: expected }
    expect saved("a/003") == third

    // With no photos, there's no show to be out of step with.
    expect run_command("--crop 100 hall.json out")
      == CommandResult { stdout: "{square_place}\n{square_light}\n" }
  })
}

test "the warning of frames that are left comes before that of a dim picture" with scenarios {
  expected = """
    Picture:    7.02 m wide and 2.34 m high (3:1)
    Left edge:  1.20 m along the wall, which is 9.42 m long
    Lower edge: 0.82 m above the floor
    Brightness: 1.4 lux, limited by a
      a gives 100% of the light
    Photo 001:  1.73 m wide and 2.34 m high, 10% cut off, from tower.ppm
    {leftover_warning("001")}
    {dim_warning}
    """

  with_hall(round_wall(), () => {
    write_file("tower.ppm", tower)
    write_file("out/a/007.ppm", "P3\n1 1\n255\n0 0 127\n")
    expect run_command("--crop 10 hall.json out tower.ppm") == CommandResult { stdout: expected }
  })
}

test "frames that are left count in any of these projectors' folders, and only there"
    with scenarios {
  set_time_limit(120s)
  projectors: hall.Projectors = [straight("a", -1.97), straight("b", 2.07)]
  with_hall(hall.Hall { ..two_projectors(), projectors }, () => {
    write_file("alps.ppm", alps)
    for name in ["c/002.ppm", "a/001.ppm", "a/002.ppm/notes", "preview-002.ppm"] {
      write_file("out/{name}", "")
    }

    expect run_command("hall.json out alps.ppm").stdout.contains("alps.ppm\nWarning: a thin shadow")
    write_file("out/b/002.ppm", "")
    expect run_command("hall.json out alps.ppm").stdout
      .contains("alps.ppm\n{leftover_warning("001")}\nWarning: a thin shadow")
  })
}

test "it exits with 2 unless least_percent is a whole number from 0 to 20" with scenarios {
  with_hall(with_sliver(7), () => {
    for value in ["21", "2.5"] {
      source = json.encode(with_sliver(7))
      write_file("hall.json", source.replace(`"least_percent":7`, "\"least_percent\":{value}"))
      result = run_command("hall.json out")
      expect result.exit_code == 2 and result.stdout == ""
      expect result.stderr.contains("least_percent")
    }
  })
}

fn unplug_warning(name: Str) -> Text {
  "Warning: frames from an earlier show may need {name}, so make the show again before you unplug it."
}

test "a run with no photos warns of a switched-off projector's frames, until the show is made again"
    with scenarios {
  set_time_limit(120s)
  projectors = [borrowed("a", 0.0), borrowed("b", 3.5), borrowed("c", -4.2)]
  lines = """
    {screen_place}
    Brightness: 192.0 lux, limited by a
      a gives 100% of the light
      b is switched off, since it would give under 15% of the light
      c is switched off, since it would give under 15% of the light
    """

  with_hall(hall.Hall { ..halls.screen(projectors), least_percent: 15 }, () => {
    dot = "P3 1 1 1 1 1 1"
    for name in ["dot.ppm", "out/a/001.ppm", "out/b/001.ppm"] { write_file(name, dot) }
    write_file("out/c/notes.txt", "Borrowed until Friday.\n")
    expect run_command("hall.json out")
      == CommandResult { stdout: "{lines}\n{unplug_warning("b")}\n" }
    expect read_file("out/b/001.ppm") == dot

    photo_line = "Photo 001:  2.25 m wide and 2.25 m high, 0% cut off, from dot.ppm"
    expect run_command("hall.json out dot.ppm")
      == CommandResult { stdout: "{lines}\n{photo_line}\n" }
  })
}

// The picture is a's image, and c and b each light a sliver of it.
fn with_two_off() -> hall.Hall {
  projectors = [straight("c", -3.75), straight("a", 0.05), straight("b", 3.85)]
  var described = hall.Hall { ..flat(projectors), least_percent: 20 }
  described.wall.points = [-1.9, 2.0].map(x => hall.WallPoint { x, y: 6.0 })
  described
}

test "whatever earlier shows left, a switched-off projector's frames are black or are warned of"
    with scenarios {
  set_time_limit(120s)

  // An earlier show is shorter than this run's, as long, or longer.
  (owner, earlier_count, photo_count) = (each("c", "b"), each(1, 2), each(0, 1, 2))
  black = concat(["P6\n160 120\n255\n", List.filled(3 * 160 * 120, u8(0))])
  with_hall(with_two_off(), () => {
    write_file("alps.ppm", alps)
    for number in 1..=earlier_count { write_file("out/{owner}/00{number}.ppm", tower) }
    printed = run_command("hall.json out" + " alps.ppm".repeat(photo_count)).stdout
    for name in ["b", "c"] {
      expect printed.contains("  {name} is switched off")
      is_warned = printed.contains(unplug_warning(name))
        or printed.contains(leftover_warning("00{photo_count}"))
      for number in 1..=2 {
        left = read_file_bytes("out/{name}/00{number}.ppm") else continue
        expect is_warned or left == black
      }
    }
  })
}

test "the warnings of old frames come first, in the hall's order, whatever the frames hold"
    with scenarios {
  set_time_limit(120s)
  var described = with_two_off()
  described.pillars = [hall.Pillar { x: 0.05, y: 5.0, diameter: 0.03 }]
  described.projectors[1].lumens = 60.0
  described.projectors[0].lumens = 6.0
  described.projectors[2].lumens = 6.0
  with_hall(described, () => {
    write_file("out/b/999.ppm", "")
    write_file("out/c/002.ppm", "P3 1 1 1 0 0 0")
    printed = run_command("hall.json out").stdout
    expect printed.contains(
      "of the light\n{unplug_warning("c")}\n{unplug_warning("b")}\nWarning: a thin shadow"
    )
    expect printed.ends_with(dim_warning)
  })
}

test "a switched-off projector isn't warned of for anything but a frame" with scenarios {
  set_time_limit(120s)
  with_hall(with_two_off(), () => {
    for name in ["a/001.ppm", "b", "c/000.ppm", "c/001.ppm/notes", "c/1.ppm", "preview-001.ppm"] {
      write_file("out/{name}", "")
    }

    expect run_command("hall.json out") == CommandResult { stdout: report_of(with_two_off()) }
  })
}
