// The passenger's choice of units. It's saved by itself, so damage to it costs nothing else.
import storage
import ../units { Units }

live saved = storage.slot("units", Units.miles)

pub live units = @saved.value

pub fn choose(chosen: Units) { @saved.set(chosen) }
