// These tests run the real main on a simulated machine.
import json
import server/scenarios { CommandResult, read_file, read_file_bytes, run_command, write_file }
import ./halls { borrowed, flat, lone_projector, round_wall, straight, two_projectors, with_sliver }
import ./photos { alps, lake, tower }
import ./report { dim_warning, report_of, screen_place, square_light, square_place }

// Runs a test's commands on a machine that has this hall in hall.json.
pub fn with_hall(described: hall.Hall, scene: fn()) {
  scenarios.run(main, autostart: false, files: [("hall.json", json.encode(described))], scene)
}

fn refusal(exit_code: Int, message: Str) -> CommandResult {
  CommandResult { exit_code, stderr: "projectors: {message}\n" }
}

const nothing_fits =
  "no picture fits in the light: check the aims, and that the wall's points run from left to right"

test "it exits with 1 if no picture fits" with scenarios {
  with_hall(flat([straight("a", 20.0)]), () => {
    expect run_command("hall.json out") == refusal(1, nothing_fits)
  })
}

test "if no picture has least_lux, it suggests lowering that, and saves nothing" with scenarios {
  with_hall(lone_projector(least_lux: 100.1), () => {
    expect run_command("hall.json out") == refusal(1, "{nothing_fits}, or lower least_lux")
    for name in ["a-grid", "a-mask", "preview"] { expect read_file_bytes("out/{name}.ppm") is none }
  })
}

test "it exits with 2 when least_lux is out of range" with scenarios {
  described = lone_projector(least_lux: 7.0)
  with_hall(described, () => {
    write_file("hall.json", json.encode(described).replace(`"least_lux":7`, `"least_lux":-1`))
    expect run_command("hall.json out")
      == refusal(2, `"least_lux": must be from 0 to 1,000,000 lux`)
  })
}

const too_many_samples = "the wall would have more than 25,000,000 samples, so raise sample_spacing"

test "it exits with 2 if the hall can't be used" with scenarios {
  with_hall(hall.Hall { ..two_projectors(), sample_spacing: 0.001 }, () => {
    expect run_command("hall.json out") == refusal(2, too_many_samples)
    expect run_command("x out") == refusal(2, `"x": no such file or folder`)
    write_file("empty.json", "\{}")
    expect run_command("empty.json out") == refusal(2, `"wall": is needed`)
  })
}

test "no picture fits on a wall whose points run from right to left" with scenarios {
  with_hall(halls.along([(2.0, 6.0), (-2.0, 6.0)], [borrowed("a", 0.0)]), () => {
    expect run_command("hall.json out") == refusal(1, nothing_fits)
  })
}

test "it exits with 2 for a projector inside a pillar" with scenarios {
  pillar = hall.Pillar { x: 0.1, y: 0.0, diameter: 0.4 }
  with_hall(hall.Hall { ..halls.screen([borrowed("a", 0.0)]), pillars: [pillar] }, () => {
    expect run_command("hall.json out") == refusal(2, "the projector a is inside a pillar")
  })
}

test "it exits with 2 for a misspelled field" with scenarios {
  pillar = hall.Pillar { x: 0.0, y: 3.0, diameter: 0.25 }
  described = hall.Hall { ..halls.screen([borrowed("a", 0.0)]), pillars: [pillar] }
  with_hall(described, () => {
    write_file("hall.json", json.encode(described).replace("pillars", "pilars"))
    expect run_command("hall.json out")
      == refusal(2, "line 1: pilars isn't allowed here. Did you mean pillars?")
  })
}

test "it exits with 2 for a long wall with samples a millimeter apart" with scenarios {
  long = halls.along([(-10.0, 6.0), (10.0, 6.0)], [borrowed("a", 0.0)])
  with_hall(hall.Hall { ..long, sample_spacing: 0.001 }, () => {
    expect run_command("hall.json out") == refusal(2, too_many_samples)
  })
}

test "it saves pictures of each projector's size, and a preview" with scenarios {
  with_hall(two_projectors(), () => {
    expect run_command("hall.json new/out").exit_code == 0
    for name in ["a-grid", "a-mask", "b-grid", "b-mask"] {
      saved = read_file_bytes("new/out/{name}.ppm") else panic("{name} is missing")
      expect saved.strip_prefix("P6\n160 120\n255\n")?.size == 160 * 120 * 3
    }

    preview = read_file_bytes("new/out/preview.ppm") else panic("the preview is missing")
    expect preview.strip_prefix("P6\n1280 1028\n255\n")?.size == 1280 * 1028 * 3
  })
}

fn saved(name: Str) -> List<u8> {
  read_file_bytes("out/{name}.ppm") else panic("{name} is missing")
}

// The red, green and blue of one pixel, in a saved picture that's `width` pixels wide.
fn saved_pixel(name: Str, width: Int, x: Int, y: Int) -> List<u8> {
  file = saved(name)
  (_, some(pixels)) = file.cut_bytes("\n255\n") else panic("{name} has no header")
  copy pixels[3 * (y * width + x)..][..3]
}

test "each file holds the picture that it's named for" with scenarios {
  var described = two_projectors()
  described.projectors.push(straight("stray", 20.0))
  described.seat = hall.Position { x: 1.0, y: -3.0, z: 1.5 }
  plan = Plan(described)
  grids = List.filled_by(3, at => pattern.draw(plan, at))
  masks = List.filled_by(3, at => mask.draw(plan, at))
  with_hall(described, () => {
    expect run_command("hall.json out").exit_code == 0
    for at, name in ["a", "b", "stray"] {
      expect saved("{name}-grid") == grids[at].ppm()
      expect saved("{name}-mask") == masks[at].ppm()
    }

    expect saved("preview") == preview.draw(described, plan, grids, masks).ppm()
  })
}

test "the saved grids are colored, the masks are gray, and the preview has both" with scenarios {
  with_hall(two_projectors(), () => {
    expect run_command("hall.json out").exit_code == 0

    // These pixels land between the grid's lines, where only one projector reaches. b has twice
    // the lumens, and half of full light is a signal of 186.1.
    expect saved_pixel("a-grid", 160, 40, 50) == [77, 19, 15]
    expect saved_pixel("b-grid", 160, 119, 50) == [15, 77, 19]
    expect saved_pixel("a-mask", 160, 40, 50) == [255, 255, 255]
    expect saved_pixel("b-mask", 160, 119, 50) == [186, 186, 186]

    // Above are a's red grid and b's green one. Below is a blue sky, equally bright on both sides.
    (left, right) = (saved_pixel("preview", 1280, 340, 100), saved_pixel("preview", 1280, 939, 100))
    expect left[0] > 2 * Int(left[1]) and right[1] > 2 * Int(right[0])
    for x in [340, 939] {
      sky = saved_pixel("preview", 1280, x, 616)
      expect sky[0] < sky[1] < sky[2] and 190 < sky[2] < 210
    }
  })
}

test "it exits with 3 if it can't save, and never saves over the hall" with scenarios {
  with_hall(two_projectors(), () => {
    expect run_command("hall.json hall.json").exit_code == 3

    source = json.encode(two_projectors())
    write_file("out/a-mask.ppm", source)
    expect run_command("out/a-mask.ppm out").exit_code == 3
    expect read_file("out/a-mask.ppm") == source
  })
}

test "it replaces its own files, and leaves others alone" with scenarios {
  with_hall(two_projectors(), () => {
    write_file("out/a-mask.ppm", "old")
    write_file("out/c-mask.ppm", "another projector's")
    expect run_command("hall.json out").exit_code == 0
    expect saved("a-mask").starts_with("P6\n")
    expect read_file("out/c-mask.ppm") == "another projector's"
  })
}

test "it exits with 3 if any one file can't be written" with scenarios {
  with_hall(two_projectors(), () => {
    for name in ["a-grid", "b-mask", "preview"] {
      write_file("{name}/{name}.ppm/in-the-way", "")
      result = run_command("hall.json {name}")
      expect result.exit_code == 3 and result.stdout == "" and result.stderr.contains("{name}.ppm")
    }
  })
}

test "each photo gets a line in the report, in the order given" with scenarios {
  set_time_limit(120s)
  coast = "P3\n6 1\n255\n0 0 127  51 0 127  102 0 127  153 0 127  204 0 127  255 0 127\n"
  expected = """
    Picture:    8.90 m wide and 2.97 m high (3:1)
    Left edge:  1.34 m along the wall, which is 10.59 m long
    Lower edge: 0.78 m above the floor
    Brightness: 117.2 lux, limited by right
      left gives 14% of the light
      middle gives 46% of the light
      right gives 39% of the light
    Photo 001:  4.45 m wide and 2.97 m high, 0% cut off, from alps.ppm
    Photo 002:  1.98 m wide and 2.97 m high, 0% cut off, from tower.ppm
    Photo 003:  8.90 m wide and 1.48 m high, 0% cut off, from coast.ppm
    Photo 004:  4.45 m wide and 2.97 m high, 0% cut off, from alps.ppm

    """

  with_hall(hall.parse(halls.example_source), () => {
    write_file("alps.ppm", alps)
    write_file("tower.ppm", tower)
    write_file("coast.ppm", coast)
    expect run_command("hall.json out alps.ppm tower.ppm coast.ppm alps.ppm")
      == CommandResult { stdout: expected }
  })
}

test "--crop enlarges a photo until it covers the picture, or has lost that much" with scenarios {
  set_time_limit(120s)
  scanned = """
    P3
    # scanned
    2 3
    65535
    0 0 32767  65535 0 32767
    0 32767 32767  65535 32767 32767
    0 65535 32767  65535 65535 32767

    """

  expected = """
    {square_place}
    {square_light}
    Photo 001:  2.90 m wide and 2.42 m high, 40% cut off, from trip/lake.ppm
    Photo 002:  2.90 m wide and 2.90 m high, 33% cut off, from trip/tower.ppm
    Photo 003:  2.90 m wide and 2.90 m high, 0% cut off, from trip/dot.ppm

    """

  with_hall(lone_projector(), () => {
    write_file("trip/lake.ppm", lake)
    write_file("trip/tower.ppm", scanned)
    write_file("trip/dot.ppm", "P3 1 1 1 1 1 1")
    expect run_command("--crop 40 hall.json out trip/lake.ppm trip/tower.ppm trip/dot.ppm")
      == CommandResult { stdout: expected }
    expect saved("a/003") == saved("a-mask")
  })
}

test "each projector's folder gets its own frame of each photo, and the preview is of those"
    with scenarios {
  set_time_limit(120s)
  var described = two_projectors()
  described.projectors.push(straight("stray", 20.0))
  plan = Plan(described)
  with_hall(described, () => {
    write_file("alps.ppm", alps)
    write_file("tower.ppm", tower)
    expect run_command("--crop 30 hall.json out alps.ppm tower.ppm").exit_code == 0
    for (label, source) in [("001", alps), ("002", tower)] {
      frames = List.filled_by(3, at => frame.draw(plan, at, photo.parse(source), 30))
      for at, name in ["a", "b", "stray"] { expect saved("{name}/{label}") == frames[at].ppm() }
      expect saved("preview-{label}") == preview.of_frames(described, plan, frames).ppm()
    }
  })
}

test "a bad photo gives exit 2 even if no picture fits, and nothing is saved" with scenarios {
  with_hall(lone_projector(least_lux: each(0.0, 100.1)), () => {
    write_file("good.ppm", alps)
    write_file("short.ppm", "P6\n2 2\n255\nabcdefghijk")
    write_file("bright.ppm", "P3\n1 1\n255\n0 256 0\n")
    expect run_command("hall.json out good.ppm short.ppm")
      == refusal(2, "the photo short.ppm is cut short")
    expect run_command("hall.json out bright.ppm")
      == refusal(2, "the photo bright.ppm has a value above its largest")
    expect run_command("hall.json out good.ppm gone.ppm")
      == refusal(2, `"gone.ppm": no such file or folder`)
    for name in ["a-grid", "a-mask", "preview", "a/001", "preview-001"] {
      expect read_file_bytes("out/{name}.ppm") is none
    }
  })
}

test "it exits with 2 unless --crop is a whole number from 0 to 100" with scenarios {
  with_hall(lone_projector(), () => {
    write_file("alps.ppm", alps)
    for crop in ["101", "-1", "5.5", "1e1", "0x10", "1_0", "40%", "some"] {
      result = run_command("--crop {crop} hall.json out alps.ppm")
      expect result.exit_code == 2 and result.stdout == "" and result.stderr.contains("crop")
    }
  })
}

test "it takes up to 999 photos" with scenarios {
  with_hall(lone_projector(least_lux: 100.1), () => {
    write_file("p", alps)
    expect run_command("hall.json out" + " p".repeat(999)).exit_code == 1
    result = run_command("hall.json out" + " p".repeat(1000))
    expect result.exit_code == 2 and result.stderr.contains("at most 999 photos")
  })
}

test "it exits with 3 and never saves over a photo" with scenarios {
  set_time_limit(120s)
  name = each("a/001", "a/002", "a-grid", "a-mask", "preview", "preview-001")
  with_hall(lone_projector(), () => {
    write_file("alps.ppm", alps)
    write_file("out/{name}.ppm", tower)
    result = run_command("hall.json out alps.ppm out/{name}.ppm")
    expect result.exit_code == 3 and result.stdout == "" and result.stderr.contains("{name}.ppm")
    expect read_file("out/{name}.ppm") == tower
  })
}

test "a frame is never saved over the hall, or where a file is in its folder's way" with scenarios {
  set_time_limit(120s)
  source = json.encode(lone_projector())
  name = each("out/a/001.ppm", "out/a")
  with_hall(lone_projector(), () => {
    write_file("alps.ppm", alps)
    write_file(name, source)
    expect run_command("{name} out alps.ppm").exit_code == 3
    expect read_file(name) == source
  })
}

fn leftover_warning(last: Str) -> Text {
  "Warning: frames after {last} are left from an earlier show, so delete them."
}

test "a shorter show leaves the frames past its end alone, and warns of them" with scenarios {
  set_time_limit(120s)
  var market = "P3\n8 7\n9\n"
  for green in [0, 1, 3, 4, 6, 7, 9] {
    market.add([0, 1, 2, 3, 5, 6, 7, 9].map(red => "{red} {green} 4").join("  ") + "\n")
  }

  expected = """
    {square_place}
    {square_light}
    Photo 001:  2.90 m wide and 2.90 m high, 13% cut off, from market.ppm
    Photo 002:  2.90 m wide and 2.90 m high, 50% cut off, from trip/lake.ppm
    {leftover_warning("002")}

    """

  with_hall(lone_projector(), () => {
    write_file("market.ppm", market)
    write_file("trip/lake.ppm", lake)
    expect run_command("hall.json out market.ppm market.ppm market.ppm").exit_code == 0
    third = saved("a/003")
    expect run_command("--crop 100 hall.json out market.ppm trip/lake.ppm")
      == CommandResult { stdout: expected }
    expect saved("a/003") == third

    // With no photos, there's no show to be out of step with.
    expect run_command("--crop 100 hall.json out")
      == CommandResult { stdout: "{square_place}\n{square_light}\n" }
  })
}

test "the warning of frames that are left comes before that of a dim picture" with scenarios {
  expected = """
    Picture:    7.02 m wide and 2.34 m high (3:1)
    Left edge:  1.20 m along the wall, which is 9.42 m long
    Lower edge: 0.82 m above the floor
    Brightness: 1.4 lux, limited by a
      a gives 100% of the light
    Photo 001:  1.73 m wide and 2.34 m high, 10% cut off, from tower.ppm
    {leftover_warning("001")}
    {dim_warning}
    """

  with_hall(round_wall(), () => {
    write_file("tower.ppm", tower)
    write_file("out/a/007.ppm", "P3\n1 1\n255\n0 0 127\n")
    expect run_command("--crop 10 hall.json out tower.ppm") == CommandResult { stdout: expected }
  })
}

test "frames that are left count in any of these projectors' folders, and only there"
    with scenarios {
  set_time_limit(120s)
  projectors: hall.Projectors = [straight("a", -1.97), straight("b", 2.07)]
  with_hall(hall.Hall { ..two_projectors(), projectors }, () => {
    write_file("alps.ppm", alps)
    for name in ["c/002.ppm", "a/001.ppm", "a/002.ppm/notes", "preview-002.ppm"] {
      write_file("out/{name}", "")
    }

    expect run_command("hall.json out alps.ppm").stdout.contains("alps.ppm\nWarning: a thin shadow")
    write_file("out/b/002.ppm", "")
    expect run_command("hall.json out alps.ppm").stdout
      .contains("alps.ppm\n{leftover_warning("001")}\nWarning: a thin shadow")
  })
}

test "a projector that's switched off has its files replaced by black ones" with scenarios {
  set_time_limit(120s)
  expected = """
    {square_place}
    Brightness: 100.0 lux, limited by a
      b is switched off, since it would give under 5% of the light
      a gives 100% of the light
    Photo 001:  2.90 m wide and 1.45 m high, 0% cut off, from lake.ppm

    """

  var described = with_sliver(0)
  described.projectors.reverse()
  black = concat(["P6\n160 120\n255\n", List.filled(3 * 160 * 120, u8(0))])
  names = ["b-grid", "b-mask", "b/001"]
  with_hall(described, () => {
    write_file("lake.ppm", "P3\n2 1\n255\n255 0 0  0 0 255\n")
    expect run_command("hall.json out lake.ppm").exit_code == 0
    for name in names { expect saved(name) != black }
    green_grid = saved("a-grid")

    write_file("hall.json", json.encode(hall.Hall { ..described, least_percent: 5 }))
    expect run_command("hall.json out lake.ppm") == CommandResult { stdout: expected }
    for name in names { expect saved(name) == black }
    expect saved("a-grid") == green_grid
  })
}

test "it exits with 2 unless least_percent is a whole number from 0 to 20" with scenarios {
  with_hall(with_sliver(7), () => {
    for value in ["21", "2.5"] {
      source = json.encode(with_sliver(7))
      write_file("hall.json", source.replace(`"least_percent":7`, "\"least_percent\":{value}"))
      result = run_command("hall.json out")
      expect result.exit_code == 2 and result.stdout == ""
      expect result.stderr.contains("least_percent")
    }
  })
}

fn unplug_warning(name: Str) -> Text {
  "Warning: frames from an earlier show may need {name}, so make the show again before you unplug it."
}

test "a run with no photos warns of a switched-off projector's frames, until the show is made again"
    with scenarios {
  set_time_limit(120s)
  projectors = [borrowed("a", 0.0), borrowed("b", 3.5), borrowed("c", -4.2)]
  lines = """
    {screen_place}
    Brightness: 192.0 lux, limited by a
      a gives 100% of the light
      b is switched off, since it would give under 15% of the light
      c is switched off, since it would give under 15% of the light
    """

  with_hall(hall.Hall { ..halls.screen(projectors), least_percent: 15 }, () => {
    dot = "P3 1 1 1 1 1 1"
    for name in ["dot.ppm", "out/a/001.ppm", "out/b/001.ppm"] { write_file(name, dot) }
    write_file("out/c/notes.txt", "Borrowed until Friday.\n")
    expect run_command("hall.json out")
      == CommandResult { stdout: "{lines}\n{unplug_warning("b")}\n" }
    expect read_file("out/b/001.ppm") == dot

    photo_line = "Photo 001:  2.25 m wide and 2.25 m high, 0% cut off, from dot.ppm"
    expect run_command("hall.json out dot.ppm")
      == CommandResult { stdout: "{lines}\n{photo_line}\n" }
  })
}

// The picture is a's image, and c and b each light a sliver of it.
fn with_two_off() -> hall.Hall {
  projectors = [straight("c", -3.75), straight("a", 0.05), straight("b", 3.85)]
  var described = hall.Hall { ..flat(projectors), least_percent: 20 }
  described.wall.points = [-1.9, 2.0].map(x => hall.WallPoint { x, y: 6.0 })
  described
}

test "whatever earlier shows left, a switched-off projector's frames are black or are warned of"
    with scenarios {
  set_time_limit(120s)

  // An earlier show is shorter than this run's, as long, or longer.
  (owner, earlier_count, photo_count) = (each("c", "b"), each(1, 2), each(0, 1, 2))
  black = concat(["P6\n160 120\n255\n", List.filled(3 * 160 * 120, u8(0))])
  with_hall(with_two_off(), () => {
    write_file("alps.ppm", alps)
    for number in 1..=earlier_count { write_file("out/{owner}/00{number}.ppm", tower) }
    printed = run_command("hall.json out" + " alps.ppm".repeat(photo_count)).stdout
    for name in ["b", "c"] {
      expect printed.contains("  {name} is switched off")
      is_warned = printed.contains(unplug_warning(name))
        or printed.contains(leftover_warning("00{photo_count}"))
      for number in 1..=2 {
        left = read_file_bytes("out/{name}/00{number}.ppm") else continue
        expect is_warned or left == black
      }
    }
  })
}

test "the warnings of old frames come first, in the hall's order, whatever the frames hold"
    with scenarios {
  set_time_limit(120s)
  var described = with_two_off()
  described.pillars = [hall.Pillar { x: 0.05, y: 5.0, diameter: 0.03 }]
  described.projectors[1].lumens = 60.0
  described.projectors[0].lumens = 6.0
  described.projectors[2].lumens = 6.0
  with_hall(described, () => {
    write_file("out/b/999.ppm", "")
    write_file("out/c/002.ppm", "P3 1 1 1 0 0 0")
    printed = run_command("hall.json out").stdout
    expect printed.contains(
      "of the light\n{unplug_warning("c")}\n{unplug_warning("b")}\nWarning: a thin shadow"
    )
    expect printed.ends_with(dim_warning)
  })
}

test "a switched-off projector isn't warned of for anything but a frame" with scenarios {
  set_time_limit(120s)
  with_hall(with_two_off(), () => {
    for name in ["a/001.ppm", "b", "c/000.ppm", "c/001.ppm/notes", "c/1.ppm", "preview-001.ppm"] {
      write_file("out/{name}", "")
    }

    expect run_command("hall.json out") == CommandResult { stdout: report_of(with_two_off()) }
  })
}
