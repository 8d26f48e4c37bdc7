import ./places { all_avenues, all_streets }
import ./saves { save_of, visit_of }

// Each of these is damage to a week, to notes, to a record, to a visit and to a street's number.
const junk: List<Text> = [
  "true", `"2"`, "2.5", "1e999", "99999999999999999999", "[[]]", `{"west":{"food":1,"food":2}}`,
  `"\ud800"`, "[".repeat(5000) + "]".repeat(5000),
]

type Field = deeds | penciled | best

// The number beside a field chooses the junk that takes its place.
data Entry { visit: Visit, damage: Map<Field, u8> }

test "every part that's sound is kept, and no other" (current: Place, entries: Map<Place, Entry>) {
  var written = List<(Place, Text)>(), expected = Map<Place, Visit>()
  for place, entry in entries {
    var visit = copy entry.visit
    var values = [json.encode(visit.deeds), json.encode(visit.penciled), json.encode(visit.best)]
    for field, choice in entry.damage {
      values[Int(field)] = junk[Int(choice) % junk.size]
      match field {
        :deeds => visit.deeds = []
        :penciled => visit.penciled = Visit {}.penciled
        :best => visit.best = none
      }
    }

    written.push((place, visit_of(deeds: values[0], penciled: values[1], best: values[2])))
    if visit.best is some(days) and (days < place.fewest_days() or days > 7) { visit.best = none }

    expected[place] = visit
  }

  kept = salvage(save_of(current, written)) else panic("it has a current place")
  expect kept.place() == current
  for place in all_streets() + all_avenues() {
    expect kept.visit(place) == (expected.get(place) else Visit {})
  }
}

test "junk in place of the current street, a number, a visit or an entry costs no other street" {
  bad = (junk + ["null", "0", "101", "-1"])[each(0..junk.size + 4)]
  save = `{"street":?,"visits":[[?,{"best":4}],[3,?],?,[2,{"best":3}]]}`.replace("?", bad)
  expect salvage(save) == json.try_decode<Progress>(`{"visits":[[2,{"best":3}]]}`)
}

test "the current street is kept when the visits are junk" {
  save = `{"street":9,"visits":?}`.replace("?", junk[each(0..junk.size)])
  expect salvage(save) == json.try_decode<Progress>(`{"street":9}`)
}

test "a street that's saved twice keeps the work from both, and the quicker record" {
  (blank, penciled) = (`{"west":{},"east":{}}`, `{"west":{"food":1},"east":{}}`)
  week = (Place.street(2), visit_of(deeds: "[null]", penciled: blank, best: "5"))
  notes = (Place.street(2), visit_of(deeds: "[]", penciled: penciled, best: "4"))
  both = (Place.street(2), visit_of(deeds: "[null]", penciled: penciled, best: "4"))
  expect salvage(save_of(:street(1), each([week, notes], [notes, week])))
    == json.decode<Progress>(save_of(:street(1), [both]))
}

test "on every street and avenue, a record is believed just when it's from the fewest days to seven" {
  for place in all_streets() + all_avenues() {
    for days in -1..=9 {
      save = save_of(:street(1), [(place, visit_of(best: "{days}"))])
      is_possible = place.fewest_days() <= days <= 7
      expect (json.try_decode<Progress>(save) is not none) == is_possible
      expect salvage(save).map(kept => kept.visit(place).best)
        == some(if is_possible { some(days) } else { none })
    }
  }
}

test "junk in place of the current avenue, a name, a visit or an entry costs nothing else" {
  bad = (junk + ["5", `"Kite Avenue"`])[each(0..junk.size + 2)]
  save = `{"avenue":?,"visits":[[2,{"best":3}]],"avenue_visits":[[?,{"best":7}],["puddle",?],?,["kite",{"best":6}]]}`
  expect salvage(save.replace("?", bad))
    == json.decode<Progress>(`{"visits":[[2,{"best":3}]],"avenue_visits":[["kite",{"best":6}]]}`)
}

test "whatever the game writes is sound" (current: Place, visits: Map<Place, Visit>) {
  var entries = List<(Place, Text)>()
  for place, visit in visits {
    if is_believable(place, visit) { entries.push((place, json.encode(visit))) }
  }

  progress = json.decode<Progress>(save_of(current, entries))
  expect read_sound(json.encode(progress)) == progress
}
