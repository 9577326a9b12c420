// The team's form, which is saved in the browser, and what the inspection makes of it.
import storage
import ./rules/sample { sample_robot }
import ./rules/survey { survey }

live store = storage.slot("robot", sample_robot())

pub live robot = @store.value
pub live results = survey(@robot)
pub live is_unreadable = @store.is_unreadable
