// The state of the interface, and what the user can do to it. This knows nothing about the screen.
import ./inventory { Inventory }

// The state is copied for each key, so the large parts are Frozen.
pub type App { pub readonly inventory: Frozen<Inventory>, pub sound_cursor: Size = 0 }

pub fn App.new(take inventory: Inventory) -> App { App { inventory: Frozen.of(inventory) } }
