// The room and the tempo, which are kept in the browser.
import storage
import ../rules/room { Room }

live saved = storage.slot("room", Room {})

pub live current = @saved.value

pub fn set(room: Room) { @saved.set(room) }
