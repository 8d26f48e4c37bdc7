import ./places { all_avenues, all_streets }

// Each entry is a place, and the text of its visit.
fn save_of(current: Place, entries: [(Place, Text)]) -> Text {
  var streets = List<Text>(), avenues = List<Text>()
  for (place, visit) in entries {
    match place {
      :street(number) => streets.push("[{number},{visit}]")
      :avenue(avenue) => avenues.push("[\"{avenue.name}\",{visit}]")
    }
  }

  here = match current {
    :street(number) => "\"street\":{number}"
    :avenue(avenue) => "\"avenue\":\"{avenue.name}\""
  }

  "\{{here},\"visits\":[{streets.join(",")}],\"avenue_visits\":[{avenues.join(",")}]\}"
}

// Each of these is damage to a week, to notes, to a record, to a visit and to a street's number.
const junk: List<Text> = [
  "true", `"2"`, "2.5", "1e999", "99999999999999999999", "[[]]", `{"west":{"food":1,"food":2}}`,
  `"\ud800"`, "[".repeat(5000) + "]".repeat(5000),
]

type Field = deeds | penciled | best

// The number beside a field chooses the junk that takes its place.
data Entry { visit: Visit, damage: Map<Field, u8> }

test "every part that's sound is kept, and no other" (current: Place, entries: Map<Place, Entry>) {
  var written = List<(Place, Text)>(), expected = Map<Place, Visit>()
  for place, entry in entries {
    var visit = copy entry.visit
    var values = [json.encode(visit.deeds), json.encode(visit.penciled), json.encode(visit.best)]
    for field, choice in entry.damage {
      values[Int(field)] = junk[Int(choice) % junk.size]
      match field {
        :deeds => visit.deeds = []
        :penciled => visit.penciled = Visit {}.penciled
        :best => visit.best = none
      }
    }

    fields = Field.all.map(field => "\"{field.name}\":{values[Int(field)]}").join(",")
    written.push((place, "\{{fields}\}"))
    if visit.best is some(days) and (days < place.fewest_days() or days > 7) { visit.best = none }

    expected[place] = visit
  }

  kept = salvage(save_of(current, written)) else panic("it has a current place")
  expect kept.place() == current
  for place in all_streets() + all_avenues() {
    expect kept.visit(place) == (expected.get(place) else Visit {})
  }
}

test "junk in place of the current street, a number, a visit or an entry costs no other street" {
  bad = (junk + ["null", "0", "101", "-1"])[each(0..junk.size + 4)]
  save = `{"street":?,"visits":[[?,{"best":4}],[3,?],?,[2,{"best":3}]]}`.replace("?", bad)
  expect salvage(save) == json.try_decode<Progress>(`{"visits":[[2,{"best":3}]]}`)
}

test "the current street is kept when the visits are junk" {
  save = `{"street":9,"visits":` + junk[each(0..junk.size)] + `}`
  expect salvage(save) == json.try_decode<Progress>(`{"street":9}`)
}

test "a street that's saved twice keeps the work from both, and the quicker record" {
  week = `[2,{"deeds":[null],"penciled":{"west":{},"east":{}},"best":5}]`
  notes = `[2,{"deeds":[],"penciled":{"west":{"food":1},"east":{}},"best":4}]`
  both = `[2,{"deeds":[null],"penciled":{"west":{"food":1},"east":{}},"best":4}]`
  twice = each(week + "," + notes, notes + "," + week)
  expect salvage(`{"visits":[` + twice + `]}`)
    == json.try_decode<Progress>(`{"visits":[` + both + `]}`)
}

test "on every street and avenue, a record is believed just when it's from the fewest days to seven" {
  for place in all_streets() + all_avenues() {
    for days in -1..=9 {
      save = save_of(:street(1), [(place, "\{\"best\":{days}\}")])
      is_possible = place.fewest_days() <= days <= 7
      expect (json.try_decode<Progress>(save) is not none) == is_possible
      expect salvage(save).map(kept => kept.visit(place).best)
        == some(if is_possible { some(days) } else { none })
    }
  }
}

test "junk in place of the current avenue, a name, a visit or an entry costs nothing else" {
  bad = (junk + ["5", `"Kite Avenue"`])[each(0..junk.size + 2)]
  avenues = `"avenue_visits":[[?,{"best":7}],["puddle",?],?,["kite",{"best":6}]]`
  save = (`{"avenue":?,"visits":[[2,{"best":3}]],` + avenues + "}").replace("?", bad)
  expect salvage(save)
    == json.decode<Progress>(`{"visits":[[2,{"best":3}]],"avenue_visits":[["kite",{"best":6}]]}`)
}

test "whatever the game writes is sound" (current: Place, visits: Map<Place, Visit>) {
  var entries = List<(Place, Text)>()
  for place, visit in visits {
    if is_believable(place, visit) { entries.push((place, json.encode(visit))) }
  }

  progress = json.decode<Progress>(save_of(current, entries))
  expect read_sound(json.encode(progress)) == progress
}
