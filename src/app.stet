// The state of the display. This module knows nothing about the screen or the files.
import ./setup { Setup }

pub type App { pub readonly setup: Setup }

pub fn App.new(take setup: Setup) -> App { App { setup } }
