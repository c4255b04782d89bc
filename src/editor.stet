// A house on the drawing board, from opening it to saving it or giving it up.
import ./board { Board }

pub type Exit = to_menu | quit

pub type Mode = drawing | asking(Exit)

pub data Editor { board: Board, mode: Mode = :drawing }
