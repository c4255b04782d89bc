// The state of the interface, and what the player can do to it.
import ./houses { House }

pub type App { pub readonly house: House = :shed }

pub fn App.new() -> App { App {} }
