// What the real main says of frames that an earlier show has left, on a simulated machine.
import server/scenarios { CommandResult, read_file, read_file_bytes, run_command, write_file }
import ./hall { Hall, Pillar }
import ./halls { borrowed, flat, lone_projector, round_wall, straight, two_projectors }
import ./main { with_hall }
import ./output { saved }
import ./photos { alps, lake, tower }
import ./report { dim_warning, report_of, screen_place, square_light, square_place }

test "only three digits and .ppm name a frame" {
  expect is_frame_after(each("003.ppm", "999.ppm"), 2)
  expect not is_frame_after(
    each("002.ppm", "000.ppm", "3.ppm", "2027.ppm", "+03.ppm", "003.png"),
    2,
  )
}

// A run with photos

fn leftover_warning(last: Str) -> Text {
  "Warning: frames after {last} are left from an earlier show, so delete them."
}

test "a shorter show leaves the frames past its end alone, and warns of them" with scenarios {
  set_time_limit(120s)
  var market = "P3\n8 7\n9\n"
  for green in [0, 1, 3, 4, 6, 7, 9] {
    market.add([0, 1, 2, 3, 5, 6, 7, 9].map(red => "{red} {green} 4").join("  ") + "\n")
  }

  expected = """
    {square_place}
    {square_light}
    Photo 001:  2.90 m wide and 2.90 m high, 13% cut off, from market.ppm
    Photo 002:  2.90 m wide and 2.90 m high, 50% cut off, from trip/lake.ppm
    {leftover_warning("002")}

    """

  with_hall(lone_projector(), () => {
    write_file("market.ppm", market)
    write_file("trip/lake.ppm", lake)
    expect run_command("hall.json out market.ppm market.ppm market.ppm").exit_code == 0
    third = saved("a/003")
    expect run_command("--crop 100 hall.json out market.ppm trip/lake.ppm")
      == CommandResult { stdout: expected }
    expect saved("a/003") == third

    // With no photos, there's no show to be out of step with.
    expect run_command("--crop 100 hall.json out")
      == CommandResult { stdout: "{square_place}\n{square_light}\n" }
  })
}

test "the warning of frames that are left comes before that of a dim picture" with scenarios {
  expected = """
    Picture:    7.02 m wide and 2.34 m high (3:1)
    Left edge:  1.20 m along the wall, which is 9.42 m long
    Lower edge: 0.82 m above the floor
    Brightness: 1.4 lux, limited by a
      a gives 100% of the light
    Photo 001:  1.73 m wide and 2.34 m high, 10% cut off, from tower.ppm
    {leftover_warning("001")}
    {dim_warning}
    """

  with_hall(round_wall(), () => {
    write_file("tower.ppm", tower)
    write_file("out/a/007.ppm", "P3\n1 1\n255\n0 0 127\n")
    expect run_command("--crop 10 hall.json out tower.ppm") == CommandResult { stdout: expected }
  })
}

test "frames that are left count in any of these projectors' folders, and only there"
    with scenarios {
  set_time_limit(120s)
  projectors: hall.Projectors = [straight("a", -1.97), straight("b", 2.07)]
  with_hall(Hall { ..two_projectors(), projectors }, () => {
    write_file("alps.ppm", alps)
    for name in ["c/002.ppm", "a/001.ppm", "a/002.ppm/notes", "preview-002.ppm"] {
      write_file("out/{name}", "")
    }

    expect run_command("hall.json out alps.ppm").stdout.contains("alps.ppm\nWarning: a thin shadow")
    write_file("out/b/002.ppm", "")
    expect run_command("hall.json out alps.ppm").stdout
      .contains("alps.ppm\n{leftover_warning("001")}\nWarning: a thin shadow")
  })
}

// A run with none

fn unplug_warning(name: Str) -> Text {
  "Warning: frames from an earlier show may need {name}, so make the show again before you unplug it."
}

// The picture is a's image, and c and b each light a sliver of it.
fn with_two_off() -> Hall {
  projectors = [straight("c", -3.75), straight("a", 0.05), straight("b", 3.85)]
  var described = Hall { ..flat(projectors), least_percent: 20 }
  described.wall.points = [-1.9, 2.0].map(x => hall.OutlinePoint { x, y: 6.0 })
  described
}

test "a run with no photos warns of a switched-off projector's frames, until the show is made again"
    with scenarios {
  set_time_limit(120s)
  projectors = [borrowed("a", 0.0), borrowed("b", 3.5), borrowed("c", -4.2)]
  lines = """
    {screen_place}
    Brightness: 192.0 lux, limited by a
      a gives 100% of the light
      b is switched off, since it would give under 15% of the light
      c is switched off, since it would give under 15% of the light
    """

  with_hall(Hall { ..halls.screen(projectors), least_percent: 15 }, () => {
    dot = "P3 1 1 1 1 1 1"
    for name in ["dot.ppm", "out/a/001.ppm", "out/b/001.ppm"] { write_file(name, dot) }
    write_file("out/c/notes.txt", "Borrowed until Friday.\n")
    expect run_command("hall.json out")
      == CommandResult { stdout: "{lines}\n{unplug_warning("b")}\n" }
    expect read_file("out/b/001.ppm") == dot

    photo_line = "Photo 001:  2.25 m wide and 2.25 m high, 0% cut off, from dot.ppm"
    expect run_command("hall.json out dot.ppm")
      == CommandResult { stdout: "{lines}\n{photo_line}\n" }
  })
}

test "the warnings of old frames come first, in the hall's order, whatever the frames hold"
    with scenarios {
  set_time_limit(120s)
  var described = with_two_off()
  described.pillars = [Pillar { x: 0.05, y: 5.0, diameter: 0.03 }]
  described.projectors[1].lumens = 60.0
  described.projectors[0].lumens = 6.0
  described.projectors[2].lumens = 6.0
  with_hall(described, () => {
    write_file("out/b/999.ppm", "")
    write_file("out/c/002.ppm", "P3 1 1 1 0 0 0")
    printed = run_command("hall.json out").stdout
    expect printed.contains(
      "of the light\n{unplug_warning("c")}\n{unplug_warning("b")}\nWarning: a thin shadow"
    )
    expect printed.ends_with(dim_warning)
  })
}

test "a switched-off projector isn't warned of for anything but a frame" with scenarios {
  set_time_limit(120s)
  with_hall(with_two_off(), () => {
    for name in ["a/001.ppm", "b", "c/000.ppm", "c/001.ppm/notes", "c/1.ppm", "preview-001.ppm"] {
      write_file("out/{name}", "")
    }

    expect run_command("hall.json out") == CommandResult { stdout: report_of(with_two_off()) }
  })
}

// Either kind

test "whatever earlier shows left, a switched-off projector's frames are black or are warned of"
    with scenarios {
  set_time_limit(120s)

  // An earlier show is shorter than this run's, as long, or longer.
  (owner, earlier_count, photo_count) = (each("c", "b"), each(1, 2), each(0, 1, 2))
  black = concat(["P6\n160 120\n255\n", List.filled(3 * 160 * 120, u8(0))])
  with_hall(with_two_off(), () => {
    write_file("alps.ppm", alps)
    for number in 1..=earlier_count { write_file("out/{owner}/00{number}.ppm", tower) }
    printed = run_command("hall.json out" + " alps.ppm".repeat(photo_count)).stdout
    for name in ["b", "c"] {
      expect printed.contains("  {name} is switched off")
      is_warned = printed.contains(unplug_warning(name))
        or printed.contains(leftover_warning("00{photo_count}"))
      for number in 1..=2 {
        left = read_file_bytes("out/{name}/00{number}.ppm") else continue
        expect is_warned or left == black
      }
    }
  })
}
