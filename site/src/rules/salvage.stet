// Reads a save's text, tells a sound one from a damaged one, and gets what it can out of the rest.
import json { Json, Node }
import ./avenues { Avenue }
import ./city { StreetNumber }
import ./notes { Notes }
import ./places { Place }
import ./progress { Progress, Visit, is_believable }
import ./round { Incident }
import ./sides { Both }

// What the page opens with. This skips a damaged name, and takes null for an empty list.
pub fn read_save(text: Str) -> Progress? { json.try_decode<Progress>(text) else try salvage(text) }

// This is none if a value can't be read, if a name isn't one that the game writes in that place, or
// if there's null for a list.
pub fn read_sound(text: Str) -> Progress? {
  progress = try json.try_decode<Progress>(text)

  // Without `normalize`, this would also refuse 3.0 for 3, which loses nothing.
  _ = json.decode_strict<Progress>(json.normalize(text)) catch _ { return none }
  progress
}

// The parts are the current place, and each place's week, notes and record. This is none if not
// one of them can be read.
pub fn salvage(text: Str) -> Progress? {
  // A name that's repeated or a value that's nested too deeply mustn't spoil the other parts.
  options = json.Options { allow_duplicates: true, keep_deeper_raw: true }
  save = json.parse_with(text, options) catch _ { return none }

  var visits = Map<Place, Visit>()
  for entry in save.at("visits").as_list() else json.no_items {
    invariant are_believable(visits)

    number = sound<StreetNumber>(entry.item(0)) else continue
    keep_sound_parts(edit visits, :street(number), entry.item(1))
  }

  for entry in save.at("avenue_visits").as_list() else json.no_items {
    invariant are_believable(visits)

    avenue = sound<Avenue>(entry.item(0)) else continue
    keep_sound_parts(edit visits, :avenue(avenue), entry.item(1))
  }

  if sound<Avenue>(save.at("avenue")) is some(avenue) {
    return Progress.restore(:avenue(avenue), visits)
  }

  street = sound<StreetNumber>(save.at("street"))
  if street is none and visits.is_empty() { return none }
  Progress.restore(:street(street else 1), visits)
}

// A street whose number is damaged may pass for another. So of two copies of a part, a blank one
// never wins, and nor does the slower record.
fn keep_sound_parts(edit visits: Map<Place, Visit>, place: Place, parts: Node) {
  proved require are_believable(visits)
  claim are_believable(visits)

  if sound<List<Incident?>>(parts.at("deeds")) is some(deeds) {
    edit visit = visits.get_or_insert(place, Visit {})
    if visit.deeds.is_empty() { visit.deeds = deeds }
  }

  if sound<Both<Notes>>(parts.at("penciled")) is some(penciled) {
    edit visit = visits.get_or_insert(place, Visit {})
    if visit.penciled == Visit {}.penciled { visit.penciled = penciled }
  }

  if sound<Int>(parts.at("best")) is some(days) and place.allows_record(days) {
    edit visit = visits.get_or_insert(place, Visit {})
    visit.best = min(days, visit.best else days)
  }
}

spec fn are_believable(visits: Map<Place, Visit>) -> Bool {
  every place, visit in visits { is_believable(place, visit) }
}

// This is none if the value is missing or damaged.
fn sound<T: Json + Owned>(value: Node) -> T? { json.try_decode<T>(value.json()) }
