// A house on the drawing board, from opening it to saving it or giving it up.
import ./board { Board }
import ./catalog { BadName }
import ./design { Design, Fault }

pub type Exit = to_menu | quit

// The drawing has been checked, and is waiting for its name.
pub data Naming { plan: Design, typed: Text, refusal: BadName? = none }

pub type Mode = drawing | naming(Naming) | asking(Exit)

pub type Editor {
  pub board: Board,
  pub readonly mode: Mode = :drawing,
  // The name of the player's own house that's being changed, or none for a new house or a copy.
  present_name: Text?,
  was_refused: Bool = false,
}

pub fn Editor.new(take board: Board, take present_name: Text? = none) -> Editor {
  Editor { board, present_name }
}

pub fn Editor.is_new(self) -> Bool { @present_name is none }

pub fn Editor.has_unsaved_work(self) -> Bool { @board.is_changed() or @mode is :naming(_) }

// Goes on to the name if the drawing makes a house.
pub fn Editor.check(edit self) {
  plan = design.from_drawing(@board.drawing) catch _ {
    @was_refused = true
    return
  }

  @was_refused = false
  @mode = :naming(Naming { plan, typed: @present_name else "" })
}

// After a refusal, returns what's wrong with the drawing for as long as something is.
pub fn Editor.refusal(self) -> Fault? {
  if not @was_refused { return none }
  _ = design.from_drawing(@board.drawing) catch fault { return fault }
  none
}

pub fn Editor.type_char(edit self, char: Char) {
  if edit @mode is :naming(naming) {
    if char is ' '..='~' { naming.typed.push_char(char) }
    naming.refusal = none
  }
}

pub fn Editor.erase(edit self) {
  if edit @mode is :naming(naming) {
    _ = naming.typed.pop()
    naming.refusal = none
  }
}

pub fn Editor.refuse_name(edit self, refusal: BadName) {
  if edit @mode is :naming(naming) { naming.refusal = refusal }
}

pub fn Editor.ask_to_discard(edit self, exit: Exit) { @mode = :asking(exit) }

pub fn Editor.resume_drawing(edit self) { @mode = :drawing }
