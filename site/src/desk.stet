// The fair that's being worked on. It's saved in the browser at every change.
import storage
import ./rules/fair { Fair }
import ./rules/sample { sample_fair }

live saved = storage.slot("fair", sample_fair(), area: :unsent)

pub live fair: Fair = @saved.value
pub live passes = @fair.passes()
