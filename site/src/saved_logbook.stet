// The logbook that this browser keeps. Other files can only add a lift or a stop to it, or erase
// it.
import json
import storage
import ./rules/decision { Decision }
import ./rules/logbook { Logbook }

const logbook_key = "logbook"

live slot = storage.slot(logbook_key, Logbook {}, from_text: read_logbook)
pub live value = @slot.value

// The damaged text stays until a lift is saved over it, so this outlasts a reload. If the browser
// refuses that save, the lift is still in `value`.
pub live is_unreadable = @slot.is_unreadable and @value.decisions.is_empty()

// If the list of lifts is null or its name is damaged, a lenient read takes it for an empty one.
fn read_logbook(text: Str) -> Logbook? {
  logbook = try json.try_decode<Logbook>(text)
  if not logbook.decisions.is_empty() { return logbook }
  json.decode_strict<Logbook>(text) catch _ { return none }
}

pub fn add(decision: Decision) {
  proved require decision.has_no_small_estimate()

  @slot.change(it => it.decisions.push(decision))
}

pub fn erase() {
  // Storage keeps spare copies under keys such as "logbook.unread". And a browser that refuses to
  // save still lets a key be removed.
  for key in Storage.keys(:local) {
    if key.cut('.').0 == logbook_key { _ = Storage.set(:local, key, none) }
  }

  // This comes second, since a slot whose save has failed stops saving if its key then goes.
  @slot.set(Logbook {})
}
