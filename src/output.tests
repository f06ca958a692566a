// What the real main saves, on a simulated machine.
import json
import server/scenarios { CommandResult, read_file, read_file_bytes, run_command, write_file }
import ./halls { lone_projector, straight, two_projectors, with_sliver }
import ./main { with_hall }
import ./photos { alps, lake, tower }
import ./report { square_light, square_place }

pub fn saved(name: Str) -> List<u8> {
  read_file_bytes("out/{name}.ppm") else panic("{name} is missing")
}

// The red, green and blue of one pixel, in a saved picture that's `width` pixels wide.
fn saved_pixel(name: Str, width: Int, x: Int, y: Int) -> List<u8> {
  file = saved(name)
  (_, some(pixels)) = file.cut_bytes("\n255\n") else panic("{name} has no header")
  copy pixels[3 * (y * width + x)..][..3]
}

// Alignment patterns, masks and the preview

test "it saves pictures of each projector's size, and a preview" with scenarios {
  with_hall(two_projectors(), () => {
    expect run_command("hall.json new/out").exit_code == 0
    for name in ["a-grid", "a-mask", "b-grid", "b-mask"] {
      saved = read_file_bytes("new/out/{name}.ppm") else panic("{name} is missing")
      expect saved.strip_prefix("P6\n160 120\n255\n")?.size == 160 * 120 * 3
    }

    preview = read_file_bytes("new/out/preview.ppm") else panic("the preview is missing")
    expect preview.strip_prefix("P6\n1280 1028\n255\n")?.size == 1280 * 1028 * 3
  })
}

test "each file holds the picture that it's named for" with scenarios {
  var described = two_projectors()
  described.projectors.push(straight("stray", 20.0))
  described.seat = hall.Position { x: 1.0, y: -3.0, z: 1.5 }
  plan = Plan(described)
  patterns = List.filled_by(3, at => pattern.draw(plan, at))
  masks = List.filled_by(3, at => mask.draw(plan, at))
  with_hall(described, () => {
    expect run_command("hall.json out").exit_code == 0
    for at, name in ["a", "b", "stray"] {
      expect saved("{name}-grid") == patterns[at].ppm()
      expect saved("{name}-mask") == masks[at].ppm()
    }

    expect saved("preview") == preview.draw(described, plan, patterns, masks).ppm()
  })
}

test "the saved patterns are colored, the masks are gray, and the preview has both" with scenarios {
  with_hall(two_projectors(), () => {
    expect run_command("hall.json out").exit_code == 0

    // These pixels land between the pattern's lines, where only one projector reaches. b has twice
    // the lumens, and half of full light is a signal of 186.1.
    expect saved_pixel("a-grid", 160, 40, 50) == [77, 19, 15]
    expect saved_pixel("b-grid", 160, 119, 50) == [15, 77, 19]
    expect saved_pixel("a-mask", 160, 40, 50) == [255, 255, 255]
    expect saved_pixel("b-mask", 160, 119, 50) == [186, 186, 186]

    // Above are a's red pattern and b's green one. Below is a blue sky, equally bright on both
    // sides.
    (left, right) = (saved_pixel("preview", 1280, 340, 100), saved_pixel("preview", 1280, 939, 100))
    expect left[0] > 2 * Int(left[1]) and right[1] > 2 * Int(right[0])
    for x in [340, 939] {
      sky = saved_pixel("preview", 1280, x, 616)
      expect sky[0] < sky[1] < sky[2] and 190 < sky[2] < 210
    }
  })
}

test "it replaces its own files, and leaves others alone" with scenarios {
  with_hall(two_projectors(), () => {
    write_file("out/a-mask.ppm", "old")
    write_file("out/c-mask.ppm", "another projector's")
    expect run_command("hall.json out").exit_code == 0
    expect saved("a-mask").starts_with("P6\n")
    expect read_file("out/c-mask.ppm") == "another projector's"
  })
}

// Shows

test "a run with no photos makes no folders for frames" with scenarios {
  with_hall(lone_projector(), () => {
    // A file in a folder's way would stop it.
    write_file("out/a", "notes")
    expect run_command("hall.json out").exit_code == 0
    expect read_file("out/a") == "notes"
  })
}

test "each projector's folder gets its own frame of each photo, and the preview is of those"
    with scenarios {
  set_time_limit(120s)
  var described = two_projectors()
  described.projectors.push(straight("stray", 20.0))
  plan = Plan(described)
  with_hall(described, () => {
    write_file("alps.ppm", alps)
    write_file("tower.ppm", tower)
    expect run_command("--crop 30 hall.json out alps.ppm tower.ppm").exit_code == 0
    for (label, source) in [("001", alps), ("002", tower)] {
      frames = List.filled_by(3, at => frame.draw(plan, at, photo.parse(source), 30))
      for at, name in ["a", "b", "stray"] { expect saved("{name}/{label}") == frames[at].ppm() }
      expect saved("preview-{label}") == preview.of_frames(described, plan, frames).ppm()
    }
  })
}

test "each photo gets a line in the report, in the order given" with scenarios {
  set_time_limit(120s)
  coast = "P3\n6 1\n255\n0 0 127  51 0 127  102 0 127  153 0 127  204 0 127  255 0 127\n"
  expected = """
    Picture:    8.90 m wide and 2.97 m high (3:1)
    Left edge:  1.34 m along the wall, which is 10.59 m long
    Lower edge: 0.78 m above the floor
    Brightness: 117.2 lux, limited by right
      left gives 14% of the light
      middle gives 46% of the light
      right gives 39% of the light
    Photo 001:  4.45 m wide and 2.97 m high, 0% cut off, from alps.ppm
    Photo 002:  1.98 m wide and 2.97 m high, 0% cut off, from tower.ppm
    Photo 003:  8.90 m wide and 1.48 m high, 0% cut off, from coast.ppm
    Photo 004:  4.45 m wide and 2.97 m high, 0% cut off, from alps.ppm

    """

  with_hall(hall.parse(halls.example_source), () => {
    write_file("alps.ppm", alps)
    write_file("tower.ppm", tower)
    write_file("coast.ppm", coast)
    expect run_command("hall.json out alps.ppm tower.ppm coast.ppm alps.ppm")
      == CommandResult { stdout: expected }
  })
}

test "--crop enlarges a photo until it covers the picture, or has lost that much" with scenarios {
  set_time_limit(120s)
  scanned = """
    P3
    # scanned
    2 3
    65535
    0 0 32767  65535 0 32767
    0 32767 32767  65535 32767 32767
    0 65535 32767  65535 65535 32767

    """

  expected = """
    {square_place}
    {square_light}
    Photo 001:  2.90 m wide and 2.42 m high, 40% cut off, from trip/lake.ppm
    Photo 002:  2.90 m wide and 2.90 m high, 33% cut off, from trip/tower.ppm
    Photo 003:  2.90 m wide and 2.90 m high, 0% cut off, from trip/dot.ppm

    """

  with_hall(lone_projector(), () => {
    write_file("trip/lake.ppm", lake)
    write_file("trip/tower.ppm", scanned)
    write_file("trip/dot.ppm", "P3 1 1 1 1 1 1")
    expect run_command("--crop 40 hall.json out trip/lake.ppm trip/tower.ppm trip/dot.ppm")
      == CommandResult { stdout: expected }
    expect saved("a/003") == saved("a-mask")
  })
}

test "a projector that's switched off has its files replaced by black ones" with scenarios {
  set_time_limit(120s)
  expected = """
    {square_place}
    Brightness: 100.0 lux, limited by a
      b is switched off, since it would give under 5% of the light
      a gives 100% of the light
    Photo 001:  2.90 m wide and 1.45 m high, 0% cut off, from lake.ppm

    """

  var described = with_sliver(0)
  described.projectors.reverse()
  black = concat(["P6\n160 120\n255\n", List.filled(3 * 160 * 120, u8(0))])
  names = ["b-grid", "b-mask", "b/001"]
  with_hall(described, () => {
    write_file("lake.ppm", "P3\n2 1\n255\n255 0 0  0 0 255\n")
    expect run_command("hall.json out lake.ppm").exit_code == 0
    for name in names { expect saved(name) != black }
    green_pattern = saved("a-grid")

    write_file("hall.json", json.encode(Hall { ..described, least_percent: 5 }))
    expect run_command("hall.json out lake.ppm") == CommandResult { stdout: expected }
    for name in names { expect saved(name) == black }
    expect saved("a-grid") == green_pattern
  })
}

// Files that can't be written, or mustn't be

test "it exits with 3 if it can't save, and never saves over the hall" with scenarios {
  with_hall(two_projectors(), () => {
    expect run_command("hall.json hall.json").exit_code == 3

    source = json.encode(two_projectors())
    write_file("out/a-mask.ppm", source)
    expect run_command("out/a-mask.ppm out").exit_code == 3
    expect read_file("out/a-mask.ppm") == source
  })
}

test "it exits with 3 if any one file can't be written" with scenarios {
  with_hall(two_projectors(), () => {
    for name in ["a-grid", "b-mask", "preview"] {
      write_file("{name}/{name}.ppm/in-the-way", "")
      result = run_command("hall.json {name}")
      expect result.exit_code == 3 and result.stdout == "" and result.stderr.contains("{name}.ppm")
    }
  })
}

test "it exits with 3 and never saves over a photo" with scenarios {
  set_time_limit(120s)
  name = each("a/001", "a/002", "a-grid", "a-mask", "preview", "preview-001")
  with_hall(lone_projector(), () => {
    write_file("alps.ppm", alps)
    write_file("out/{name}.ppm", tower)
    result = run_command("hall.json out alps.ppm out/{name}.ppm")
    expect result.exit_code == 3 and result.stdout == "" and result.stderr.contains("{name}.ppm")
    expect read_file("out/{name}.ppm") == tower
  })
}

test "a frame is never saved over the hall, or where a file is in its folder's way" with scenarios {
  set_time_limit(120s)
  source = json.encode(lone_projector())
  name = each("out/a/001.ppm", "out/a")
  with_hall(lone_projector(), () => {
    write_file("alps.ppm", alps)
    write_file(name, source)
    expect run_command("{name} out alps.ppm").exit_code == 3
    expect read_file(name) == source
  })
}
