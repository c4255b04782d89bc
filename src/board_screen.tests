import ./playing { Player, at_the_board, down, square }

test "n opens an empty board, which shows its keys, the pen and the litres" {
  var player = at_the_board()
  expect player.board() == "" and player.look().lines()[2].starts_with(" ┌· ┐ ·")
  expect player.reads("Pen", "wall, lifted") and player.reads("Wall", "0 L")
  expect player.look().contains("space down/up  u undo") and player.look().contains("2 WWWW window")
  player.press("3 ")
  expect player.reads("Pen", "door, down") and player.look().lines()[2].starts_with(" ╔DD╗ ·")
}

test "e opens the chosen house, and u goes back no further than that" {
  var player = Player {}
  player.press(down + "e4 ")
  expect player.board().starts_with(".@#WW######\n")
  player.press("uuu")
  expect player.board().starts_with("@##WW######\n") and player.board().ends_with("\n##DD###WW##")
}

test "a pen that's down draws as it's steered, and u undoes a cell at a time" {
  var player = Player {}
  player.press(square)
  expect player.reads("Wall", "180 L") and player.reads("Mix", "207 L")
  expect player.board() == "\n..@#########\n" + "..#........#\n".repeat(5) + "..##########"
  player.press("uU")
  expect player.reads("Wall", "168 L") and player.reads("Pen", "wall, lifted")
}

test "the board shows where the nozzle will start, which is never on a window" {
  var player = at_the_board("...####\n...#..#\n####..#\n#.....D\n##WW###")
  expect player.board() == "...@###\n...#..#\n####..#\n#.....D\n##WW###"
  expect player.reads("Wall", "106 L") and player.reads("Mix", "121 L")
  player.mark(3, 0, "2")
  expect player.board().starts_with("...W@##\n")
  expect player.reads("Wall", "102 L") and player.reads("Mix", "117 L")
}

test "r and the menu's keys do nothing on the board" {
  var player = at_the_board("####")
  player.press("rnedy")
  expect player.board() == "@###"
}
