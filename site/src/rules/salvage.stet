// Gets what it can out of a save that can't be read as a whole.
import json { Json, Node }
import ./city { StreetNumber, is_possible_record }
import ./notes { Notes }
import ./progress { Progress, Visit }
import ./round { Incident }
import ./sides { Both }

// The parts are the current street, and each street's week, notes and record. This is none if not
// one of them can be read.
pub fn salvage(text: Str) -> Progress? {
  // A name that's repeated or a value that's nested too deeply mustn't spoil the other parts.
  options = json.Options { allow_duplicates: true, keep_deeper_raw: true }
  save = json.parse_with(text, options) catch _ { return none }

  // A street whose number is damaged may pass for another. So of two copies of a part, a blank one
  // never wins, and nor does the slower record.
  var visits = Map<Int, Visit>()
  for entry in save.at("visits").as_list() else json.no_items {
    number = sound<StreetNumber>(entry.item(0)) else continue
    parts = entry.item(1)
    if sound<List<Incident?>>(parts.at("deeds")) is some(deeds) {
      edit visit = visits.get_or_insert(number, Visit {})
      if visit.deeds.is_empty() { visit.deeds = deeds }
    }

    if sound<Both<Notes>>(parts.at("penciled")) is some(penciled) {
      edit visit = visits.get_or_insert(number, Visit {})
      if visit.penciled == Visit {}.penciled { visit.penciled = penciled }
    }

    if sound<Int>(parts.at("best")) is some(days) and is_possible_record(number, days) {
      edit visit = visits.get_or_insert(number, Visit {})
      visit.best = min(days, visit.best else days)
    }
  }

  street = sound<StreetNumber>(save.at("street"))
  if street is none and visits.is_empty() { return none }
  Progress.restore(street else 1, visits)
}

// This is none if the value is missing or damaged.
fn sound<T: Json + Owned>(value: Node) -> T? { json.try_decode<T>(value.json()) }
