// The logbook that this browser keeps. Other files can only add a lift to it, or erase it.
import storage
import ./rules/attempt { Attempt }
import ./rules/logbook { Logbook }

const logbook_key = "logbook"

live slot = storage.slot(logbook_key, Logbook {})
pub live value = @slot.value

pub fn add(attempt: Attempt) { @slot.change(it => it.attempts.push(attempt)) }

pub fn erase() {
  // Storage keeps spare copies under keys such as "logbook.unread". And a browser that refuses to
  // save still lets a key be removed.
  for key in Storage.keys(:local) {
    if key.cut('.').0 == logbook_key { _ = Storage.set(:local, key, none) }
  }

  // This comes second, since a slot whose save has failed stops saving if its key then goes.
  @slot.set(Logbook {})
}
