// The program's state. This module knows nothing about the screen or the keys.
import ./bottle { Bottle }

pub data App { bottle: Bottle }

pub fn App.new() -> App { App { bottle: Bottle.new() } }
