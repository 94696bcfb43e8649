// The player's work on a town: the tolls that are written, and the guesses that are penciled in.
import ./sheet { Sheet }

// No more would fit on a bridge.
const most_notes = 4

pub type Work { pub readonly sheet: Sheet, pub readonly notes: List<List<Int>> }

// A toll that the player gives a bridge, for good or as a note.
pub data Entry { bridge: Int, toll: Int, is_note: Bool }

pub fn Work.new(bridge_count: Size) -> Work {
  Work { sheet: Sheet(bridge_count), notes: List.filled(bridge_count, List<Int>()) }
}

pub fn Work.is_blank(self) -> Bool { self == Work(@notes.size) }

pub fn Work.put(edit self, entry: Entry) {
  if entry.is_note { @pencil(entry.bridge, entry.toll) } else { @write(entry.bridge, entry.toll) }
}

// Writing a toll rubs out the notes that it settles.
pub fn Work.write(edit self, bridge: Int, toll: Int) {
  @sheet.write(bridge, toll)
  @notes[bridge].clear()
  for edit noted in @notes { noted.retain(other => other != toll) }
}

// Adds a note, or takes it away if it's there. If there's no room, the oldest goes. A toll that was
// written on the bridge becomes a note too.
pub fn Work.pencil(edit self, bridge: Int, toll: Int) {
  edit noted = @notes[bridge]
  if @sheet.tolls[bridge] is some(written) and written != toll { noted.push(written) }
  if noted.has(toll) { noted.retain(other => other != toll) } else { noted.push(toll) }
  if noted.size > most_notes { _ = noted.remove(0) }
  @sheet.erase(bridge)
}

pub fn Work.erase(edit self, bridge: Int) {
  @sheet.erase(bridge)
  @notes[bridge].clear()
}
