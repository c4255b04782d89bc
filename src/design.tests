import ./plan { max_depth, max_width }

test "a house needs four wall cells, and windows and doors don't count" {
  expect from_drawing(Plan(each("...\n...", "##WD#", "#", "WWDDWW"))) fails Fault.too_few_walls
  expect from_drawing(Plan("##WD##")) == Plan("##WD##")
}

test "cells that touch only at a corner, or not at all, aren't joined" {
  drawing = each("####....\n....####", "####.D", "W.####", "#####\n#...#\n#.#.#\n#...#\n#####")
  expect from_drawing(Plan(drawing)) fails Fault.in_pieces
}

test "the end of a row isn't joined to the start of the next" {
  expect from_drawing(Plan("..###\n##...")) fails Fault.in_pieces
}

test "the site is the same wherever the drawing is on the board" {
  house = Plan("...#W\nD###.\n.#...")
  corner = Spot { x: -each(0..=max_width - 5), y: -each(0..=max_depth - 3) }
  expect from_drawing(house.section(corner, max_width, max_depth)) == house
}

test "a house may fill the board" {
  full = Plan(List.filled(max_depth, "#".repeat(max_width)).join("\n"))
  expect from_drawing(full) == full
}

// A slow model: the cells are in one piece unless they can be split in two so that no cell of one
// part is beside a cell of the other.
fn can_be_split(cells: [Spot]) -> Bool {
  for parting in 1..(1 << cells.size) / 2 {
    var is_joined = false
    for i, one in cells {
      for j, other in cells[..i] {
        is_beside = (one.x - other.x).abs() + (one.y - other.y).abs() == 1
        if is_beside and ((parting >> i) & 1) != ((parting >> j) & 1) { is_joined = true }
      }
    }

    if not is_joined { return true }
  }

  false
}

test "every drawing of walls on three cells by three is judged as the model judges it" {
  for bits in 0..512 {
    cells = List.filled_by(9, i => i).filter(i => ((bits >> i) & 1) == 1)
    rows =
      List.filled_by(3, y => List.filled_by(3, x => if cells.has(3 * y + x) { "#" } else { "." }))
    drawing = Plan(rows.map(row => row.join("")).join("\n"))
    if cells.size < 4 {
      expect from_drawing(drawing) fails Fault.too_few_walls
    } else if can_be_split(cells.map(i => Spot { x: i % 3, y: i / 3 })) {
      expect from_drawing(drawing) fails Fault.in_pieces
    } else {
      expect from_drawing(drawing).volume() == 6 * cells.size
    }
  }
}
