import ./playing { Player, at_the_board, backspace, escape, up, with_square }

// Checking the drawing.

test "Enter refuses a drawing that isn't a house, says why, and keeps it" {
  (drawing, why) = each(
    ("", "at least four wall cells"),
    ("##WD#", "at least four wall cells"),
    ("####\n....####", "must join side to side"),
  )

  var player = at_the_board(drawing)
  before = player.board()
  expect before.replace("@", "#") == drawing and not player.look().contains(why)
  player.press("\r")
  expect player.look().contains(why) and player.board() == before
  expect not player.look().contains("Name:")
}

test "a refusal goes away when the drawing is mended" {
  var player = at_the_board("##WD#")
  player.press("\r")
  player.mark(5, 0, "1")
  expect not player.look().contains("at least four")
  expect player.reads("Wall", "26 L") and player.reads("Mix", "29 L")
  player.save_as("Garden shed 2")
  expect player.chosen() == "Garden shed 2 draft"
}

// Naming it.

test "in a name, every printable ASCII key is text, and no other key is" {
  var player = at_the_board("####")
  player.press("\r")
  for byte in u8(' ')..='~' {
    player.press("{Char(byte)}é\t{up}")
    expect player.look().contains("Name: {Char(byte)}_") and not player.session.has_quit()
    player.press(backspace)
  }

  player.press(escape)
  expect player.board() == "@###" and player.look().contains("u undo")
}

test "Backspace erases, whichever byte the terminal sends for it" {
  var player = at_the_board("####")
  player.press("\rHuts" + each(backspace, "\x08"))
  expect player.look().contains("Name: Hut_")
}

test "a name that's refused says why, and can be mended" {
  (name, why) = each(
    ("", "A house needs a name."),
    (" garden SHED ", "Another house has that name."),
    ("x".repeat(100), "A name can't have more than 16 characters."),
  )

  var player = at_the_board("####")
  player.save_as(name)
  expect player.look().contains(why) and player.app.catalog.size() == 5
  player.press(backspace.repeat(101) + " sixteen  letters ")
  expect not player.look().contains(why)
  player.press("\r")
  expect player.look().contains("► sixteen  letters          draft")
}

test "a name that's too long for its field shows its end, beside the refusal" {
  var player = at_the_board("####")
  player.press("\rabcdefghijklmnopqrstuvwx")
  expect player.look().lines()[21] == " Name: abcdefghijklmnopqrstuvwx_"
  player.press("y")
  expect player.look().lines()[21] == " Name: …cdefghijklmnopqrstuvwxy_"
  player.press("\r")
  expect player.look().lines()[21]
    == " Name: …cdefghijklmnopqrstuvwxy_  A name can't have more than 16 characters."
}

// Leaving it.

test "with nothing to lose, Esc and q don't ask" {
  exit = each(escape, "q")
  var player = Player {}
  player.press(each("n", "e", "n u", "e2 1 "))
  player.press(exit)
  expect player.session.has_quit() == (exit == "q")
  expect exit == "q" or player.look().contains("► Garden shed")
}

test "with unsaved changes, Esc and q ask first, and only y discards them" {
  exit = each(escape, "q")
  var player = at_the_board("####")
  for answer in ["n", "q", escape, "\r", " ", "u"] {
    player.press(exit)
    expect player.look().contains("Discard your changes?")
    player.press(answer)
    expect not player.look().contains("Discard") and player.board() == "@###"
    expect not player.session.has_quit()
  }

  player.press(exit)
  player.press(each("y", "Y"))
  expect player.session.has_quit() == (exit == "q")
  expect exit == "q" or player.look().contains("► Garden shed")
}

test "discarded changes leave a house as it was" {
  var player = with_square()
  before = copy player.app.catalog
  player.press("e3 \rnew")
  for key in [escape, escape, "y"] { player.press(key) }
  expect player.chosen() == "Square draft" and player.app.catalog == before
}

test "in a window that's too small, q quits, but asks first if it would lose a drawing" {
  (keys, asks) = each(("", false), ("\r", false), ("n", false), ("n ", true), ("e\r", true))
  var player = Player {}
  player.press(keys)
  player.resize(60, 10)
  player.press("q")
  expect player.look().contains("Discard") == asks and player.session.has_quit() != asks
  player.press("y")
  expect player.session.has_quit()
}
