import ./playing { Player, at_house, down, left, right, up, with_square }

const first_report = [
  ` Garden shed, from the south (1 of 4)                       Sound      100% ★★★`,
  "",
  `                                                            Slumps            0`,
  `              ▟╰╯╰╯╰╯╰╯╰╯╰╯╰╯╰╯╰╯╰╯╰╯╰╯╰╯╰╯▙                Weak seams        0`,
  `            ▟╰╯╰╯╰╯╰╯╰╯╰╯╰╯╰╯╰╯╰╯╰╯╰╯╰╯╰╯╰╯╰╯▙              Never printed     0`,
  `          ▟╰╯╰╯╰╯╰╯╰╯╰╯╰╯╰╯╰╯╰╯╰╯╰╯╰╯╰╯╰╯╰╯╰╯╰╯▙`,
  `        ▟╰╯╰╯╰╯╰╯╰╯╰╯╰╯╰╯╰╯╰╯╰╯╰╯╰╯╰╯╰╯╰╯╰╯╰╯╰╯╰╯▙          Wall          160 L`,
  `         ████████████────────████████████████████           Waste          20 L`,
  `         ▁▁▁▁▁▁▁▁▁▁▁▁────────▁▁▁▁▁▁▁▁▁▁▁▁▁▁▁▁▁▁▁▁           Pumped        180 L`,
  `         ████████████ │ │ │ │████████████████████           Ordered         0 L`,
  `         ▁▁▁▁▁▁▁▁▁▁▁▁ │ │ │ │▁▁▁▁▁▁▁▁▁▁▁▁▁▁▁▁▁▁▁▁`,
  `         ████████████ │ │ │ │████████████████████             ░░░░░░░░░░`,
  `         ▁▁▁▁▁▁▁▁▁▁▁▁ │ │ │ │▁▁▁▁▁▁▁▁▁▁▁▁▁▁▁▁▁▁▁▁             ░        ░`,
  `         ████████████ │ │ │ │████████████████████             ░        ░`,
  `         ▁▁▁▁▁▁▁▁▁▁▁▁ │ │ │ │▁▁▁▁▁▁▁▁▁▁▁▁▁▁▁▁▁▁▁▁             ░        ░`,
  `         ████████████ │ │ │ │████████████████████             ░        ░`,
  `         ▁▁▁▁▁▁▁▁▁▁▁▁ │ │ │ │▁▁▁▁▁▁▁▁▁▁▁▁▁▁▁▁▁▁▁▁             ░        ░`,
  `         ████████████ │ │ │ │████████████████████             ██████████`,
  `         ▁▁▁▁▁▁▁▁▁▁▁▁ │ │ │ │▁▁▁▁▁▁▁▁▁▁▁▁▁▁▁▁▁▁▁▁`,
  `"'"'"'"'"'"'"'"'"'"'"'"'"'"'"'"'"'"'"'"'"'"'"'"'"'"'"'"'"'`,
  "",
  ` The walls are up. Flawless. The inspector wants to move in.`,
  ` ▁▁▁▁ sound  ≈≈≈≈ slump  ╍╍╍╍ weak seam  · ·  never printed`,
  ` ←→ more views  enter next house  r retry  esc menu  q quit`,
].join("\n")

test "the keys in README.md print the shed, and bring up the report that it shows" {
  var player = Player {}
  player.press("\rz" + right)

  // Each turn is pressed about halfway along the wall before it.
  player.wait_unseen(7 * 4)
  for turn in 0..23 {
    player.press([down, left, up, right][turn % 4])
    player.wait_unseen(7 * [8, 7][turn % 2])
  }

  player.wait_unseen(2000)
  expect player.app.job.now == 63 * 20
  expect player.look().trim_end() == first_report
}

test "when the mix runs out, the side views show the damage" {
  var player = at_house(:shed)
  player.press(down)
  player.wait(15)
  player.press(up)
  player.wait(5)
  player.press(down)
  player.wait(920)
  expect player.look().contains("The mix ran out") and player.look().contains("from the south")
  expect player.reads("Slumps", "2") and player.reads("Never printed", "152")
  expect player.reads("Wall", "8 L")
    and player.reads("Waste", "176 L")
    and player.reads("Pumped", "184 L")

  // The legend has one sample of a slump.
  expect player.look().count("≈≈≈≈") == 1
  player.press(left)
  expect player.look().contains("from the west (4 of 4)") and player.look().count("≈≈≈≈") == 3
}

test "a shed that runs out of mix with four layers to go can't pass" {
  var player = at_house(:shed)
  player.press(" " + right)
  player.wait_unseen(100)
  player.press(" z")
  player.drive_laps(speed: 2, first_key: down)
  expect player.app.job.now == 1318 and player.reads("Never printed", "4")
  expect player.reads("Sound", "97% ★★☆")
  expect player.look().lines()[21] == " The mix ran out. Unfinished, so it can't pass."
}

test "a finished house with one slump passes" {
  var player = with_square()

  // It prints one cell and backs up with the flow shut, so the first lap squashes that layer.
  for keys in ["\rz" + right, " " + left] {
    player.press(keys)
    player.wait_unseen(7)
  }

  player.press(" ")
  player.drive_laps(speed: 2)
  expect player.reads("Slumps", "1") and player.reads("Sound", "99% ★★☆")
  expect player.look().lines()[21] == " The walls are up. It passes, with a few remarks."
}
