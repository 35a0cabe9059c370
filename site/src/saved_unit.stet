// The unit that this browser shows a load's weights in. It's kept apart from the logbook, so that
// erasing or damaging one leaves the other alone.
import json
import storage
import ./rules/weight_unit { WeightUnit }

const unit_key = "weight_unit"

live slot = storage.slot(unit_key, WeightUnit.kilograms, shows_notice: false)

// A choice that the browser refused to save, which holds until the page is reloaded.
var unsaved: WeightUnit? = none

pub live value = @unsaved else @slot.value

// This doesn't save through the slot, since no proof can tell which keys a slot writes.
pub fn choose(unit: WeightUnit) {
  // Choosing a unit never changes the logbook, a plan or anything else that's saved.
  claim before Storage.set(area, key, _) { area == :local and key == "weight_unit" }

  is_saved = Storage.set(:local, unit_key, json.encode(unit))
  @unsaved = if is_saved { none } else { unit }
}
