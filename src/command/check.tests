// The verdicts and hints that --check prints. options.tests has the ways to misuse it.
import server/scenarios { run_command }
import ../main { make_handout, naming, with_tool }
import ../maker { Level }
import ../reader { read_sheet, rides_on }

// Returns what's printed after the title.
pub fn verdict_on(level: Level, seed: u64, drawing: Str, minutes: Int = 10) -> Text {
  asked = naming(level, seed, minutes)
  result = run_command("{asked.options} --check '{drawing}'")
  expect result.exit_code == 0 and result.stderr == ""
  copy result.stdout.strip_prefix("{asked.name}\n\n") else panic("it has a title")
}

test "--check lists the legs that aren't at a printed speed" with scenarios {
  with_tool(() => {
    expect verdict_on(:easy, 7, "Pia 0 3 2 5, Lena 0 5 9 9 20") == """
      Lena can't go from 5 km to 9 km between minutes 10 and 20.
      Lena can't go from 9 km to 20 km between minutes 30 and 40.
      Pia can't go from 3 km to 2 km between minutes 10 and 20.

      """
  })
}

test "--check lists the reports that each rule out a drawing" with scenarios {
  with_tool(() => {
    expect verdict_on(:easy, 7, "Lena 0 5 5 8 11, Pia 0 3 3 6 9") == """
      Each report below rules out this drawing:
       2. Lena waited at the 5 km post for 20 minutes, letting some ducks cross.
       3. Pia overtook Lena, going from behind at minute 20 to ahead at minute 30!
       4. Pia sped up at minute 30.
       5. At minute 40, Lena was trailing Pia by 3 km.

      """
  })
}

test "--check blames a wait that's drawn too long on its report" with scenarios {
  with_tool(() => {
    expect verdict_on(:easy, 7, "Lena 0 5 5 5 5") == """
      Each report below rules out this drawing:
       2. Lena waited at the 5 km post for 20 minutes, letting some ducks cross.

      """
  })
}

test "--check blames a wait that's begun too early on its report" with scenarios {
  with_tool(() => {
    expect verdict_on(:easy, 18, "Cleo 0 1 1") == """
      Each report below rules out this drawing:
       2. Cleo waited from minute 20 to minute 30, mending a puncture.

      """

    expect verdict_on(:easy, 18, "Cleo 0 1 1", minutes: 15) == """
      Each report below rules out this drawing:
       2. Cleo waited from minute 30 to minute 45, mending a puncture.

      """
  })
}

test "--check doesn't take standing together for riding side by side" with scenarios {
  with_tool(() => {
    expect verdict_on(:easy, 28, "Finn 0 0, Pia 0 0") == """
      Each report below rules out this drawing:
       1. Finn and Pia rode side by side from the start until minute 10.
       2. Pia waited from minute 10 to minute 20, signing autographs.

      """
  })
}

test "--check blames a spell side by side that's drawn too long on its report" with scenarios {
  with_tool(() => {
    expect verdict_on(:easy, 217, "Hugo 0 5 7, Elif 0 5 7") == """
      Each report below rules out this drawing:
       1. Elif and Hugo rode side by side from the start until minute 10.

      """

    expect verdict_on(:medium, 54, "Mo 0 4 4 4 8 12, Sami 0 2 2 4 8 12") == """
      Each report below rules out this drawing:
       9. Sami caught up with Mo at minute 30, and they rode side by side until minute 40.

      """
  })
}

test "--check lets a steady stretch begin early, and stopping count as slowing down"
    with scenarios {
  with_tool(() => {
    // Report 4 has Lena at one steady speed from minute 20.
    expect verdict_on(:easy, 110, "Lena 0 2 6 10 14") == """
      Together, the reports below rule out this drawing:
       3. Mo waited at the 4 km post for 20 minutes, held up by a flock of sheep.
       5. With a ring of the bell, Lena overtook Mo at minute 25!

      """

    // Report 1 has Kofi slow down at minute 10.
    expect verdict_on(:easy, 31, "Kofi 0 4 4") == """
      Together, the reports below rule out this drawing:
       2. At minute 10, Finn was spotted at the 4 km post.
       4. Finn overtook Kofi at minute 30!

      """
  })
}

test "--check gives the reason if no report is enough alone" with scenarios {
  with_tool(() => {
    expect verdict_on(:medium, 3, "Mo 0 1") == """
      Together, the reports below rule out this drawing:
       1. Jun and Nia rode side by side from the start until minute 20.
       3. Mo slowed down at minute 10.
       7. With a ring of the bell, Nia overtook Mo at minute 30!

      """
  })
}

test "--check quotes all of a long reason" with scenarios {
  with_tool(() => {
    expect verdict_on(:hard, 5690, "Kofi 0 4") == """
      Together, the reports below rule out this drawing:
       1. Pia and Yara rode side by side from the start until minute 10.
       2. Kofi slowed down at minute 10.
       3. Pia waited at the 4 km post for 10 minutes, signing autographs.
       4. At minute 20, Yara found fresh legs and sped up.
       5. After 20 minutes, Yara had covered 8 km.
       6. Kofi waited from minute 20 to minute 40, letting some ducks cross.
       7. At minute 30, Pia was 2 km ahead of Kofi.
       8. From minute 30 to minute 50, Yara pedalled along at one steady speed.
       9. With a ring of the bell, Pia overtook Yara at minute 40!

      """
  })
}

test "--check gives a first hint for a blank grid" with scenarios {
  with_tool(() => {
    expect verdict_on(:easy, 7, "") == """
      Right so far. Next, try Lena from minute 0 to 10, using:
       1. At minute 10, Lena was 2 km ahead of Pia.

      """
  })
}

test "--check gives a hint for a right drawing that isn't finished" with scenarios {
  with_tool(() => {
    expect verdict_on(:medium, 3, "nia 0 1 2 7 12 13,  JUN 0 1 2 2") == """
      Right so far. Next, try Mo from minute 0 to 10, using:
       3. Mo slowed down at minute 10.
       7. With a ring of the bell, Nia overtook Mo at minute 30!

      """
  })
}

test "--check ignores spare commas and leading zeros" with scenarios {
  with_tool(() => {
    expect verdict_on(:easy, 7, ",Lena 0 05 5,, Pia 0 3 3,") == """
      Right so far. Next, try Lena from minute 20 to 30, using:
       2. Lena waited at the 5 km post for 20 minutes, letting some ducks cross.

      """
  })
}

test "--check says when a right drawing is finished" with scenarios {
  with_tool(() => {
    expect verdict_on(:easy, 7, "Pia 0 3 3 6 11, Lena 0 5 5 5 8") == """
      Right! That's the whole race.

      """
  })
}

test "--check goes by the marked times that --every gives" with scenarios {
  with_tool(() => {
    expect verdict_on(:easy, 7, "Pia 0 3 2 5, Lena 0 5 9 9 20", minutes: 20) == """
      Lena can't go from 5 km to 9 km between minutes 20 and 40.
      Lena can't go from 9 km to 20 km between minutes 60 and 80.
      Pia can't go from 3 km to 2 km between minutes 20 and 40.

      """

    expect verdict_on(:easy, 7, "Lena 0 5 5, Pia 0 3", minutes: 15) == """
      Right so far. Next, try Pia from minute 15 to 30, using:
       3. Pia overtook Lena, going from behind at minute 30 to ahead at minute 45!

      """

    long = run_command("--level easy --seed 7 --every 20 --check 'Lena 0 5 5 5 8 8'")
    expect long.exit_code == 2 and long.stdout == ""
    expect long.stderr.contains("5 marked times, from minute 0 to 80.")
  })
}

// This goes by the words on the pages and the screen, as a pupil and a teacher would.
test "a pupil who follows the hints takes the printed steps to the key's graph" (
  level: Level,
  seed: u64,
) with scenarios {
  set_time_limit(120s)  // It runs the tool once for each step.
  with_tool(() => {
    handout = make_handout(level, seed)
    names = read_sheet(handout.sheet).names
    rides = rides_on(handout.key)
    printed = run_command("--level {level.name} --seed {seed} --steps").stdout
    var typed = names.map(name => "{name} 0"), legs_drawn = names.map(_ => 0)
    for step in printed.lines().filter(line => line.starts_with("Step ")) {
      (action, some(reasons)) = step.cut('.') else panic("a step is two sentences")
      rider = names.find_where(name => action.contains(": {name} ")) else panic("it's someone's")
      leg = legs_drawn[rider]
      when = "from minute {10 * leg} to {10 * leg + 10}"
      km = rides[rider][leg + 1] - rides[rider][leg]
      expect action.ends_with(if km == 0 { " is stopped {when}" } else { " rides {km} km {when}" })

      cited = reasons.split('(')
        .list()[1..]
        .flat_map(rest => rest.cut(')').0.split_in(ascii_set(" ,")).list())
      quoted = handout.printed.lines()
        .filter(line => cited.has(line.trim().cut('.').0) and not line.is_empty())
      expect verdict_on(level, seed, typed.join(", "))
        == "Right so far. Next, try {names[rider]} {when}, using:\n{quoted.join("\n")}\n"

      typed[rider].add(" {rides[rider][leg + 1]}")
      legs_drawn[rider] += 1
    }

    expect verdict_on(level, seed, typed.join(", ")) == "Right! That's the whole race.\n"
  })
}
