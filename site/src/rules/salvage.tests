import ./city { fewest_days_on, last_street }

// Each of these is damage to a week, to notes, to a record, to a visit and to a street's number.
const junk: List<Text> = [
  "true", `"2"`, "2.5", "1e999", "99999999999999999999", "[[]]", `{"west":{"food":1,"food":2}}`,
  `"\ud800"`, "[".repeat(5000) + "]".repeat(5000),
]

type Field = deeds | penciled | best

// The number beside a field chooses the junk that takes its place.
data Entry { visit: Visit, damage: Map<Field, u8> }

test "every part that's sound is kept, and no other" (
  street: StreetNumber,
  entries: Map<StreetNumber, Entry>,
) {
  var written = List<Text>(), expected = Map<Int, Visit>()
  for number, entry in entries {
    var visit = copy entry.visit
    var values = [json.encode(visit.deeds), json.encode(visit.penciled), json.encode(visit.best)]
    for field, choice in entry.damage {
      values[Int(field)] = junk[Int(choice) % junk.size]
      match field {
        :deeds => visit.deeds = []
        :penciled => visit.penciled = Visit {}.penciled
        :best => visit.best = none
      }
    }

    fields = Field.all.map(field => "\"{field.name}\":{values[Int(field)]}").join(",")
    written.push("[{number},\{{fields}\}]")
    if visit.best is some(days) and (days < fewest_days_on(number) or days > 7) {
      visit.best = none
    }

    expected[number] = visit
  }

  kept = salvage("\{\"street\":{street},\"visits\":[{written.join(",")}]\}")
    else panic("it has a street")
  expect kept.street == street
  for number in 1..=last_street {
    expect kept.visit(number) == (expected.get(number) else Visit {})
  }
}

test "junk in place of the current street, a number, a visit or an entry costs no other street" {
  bad = (junk + ["null", "0", "101", "-1"])[each(0..junk.size + 4)]
  save = `{"street":?,"visits":[[?,{"best":4}],[3,?],?,[2,{"best":3}]]}`.replace("?", bad)
  expect salvage(save) == json.try_decode<Progress>(`{"visits":[[2,{"best":3}]]}`)
}

test "the current street is kept when the visits are junk" {
  save = `{"street":9,"visits":` + junk[each(0..junk.size)] + `}`
  expect salvage(save) == json.try_decode<Progress>(`{"street":9}`)
}

test "a street that's saved twice keeps the work from both, and the quicker record" {
  week = `[2,{"deeds":[null],"penciled":{"west":{},"east":{}},"best":5}]`
  notes = `[2,{"deeds":[],"penciled":{"west":{"food":1},"east":{}},"best":4}]`
  both = `[2,{"deeds":[null],"penciled":{"west":{"food":1},"east":{}},"best":4}]`
  twice = each(week + "," + notes, notes + "," + week)
  expect salvage(`{"visits":[` + twice + `]}`)
    == json.try_decode<Progress>(`{"visits":[` + both + `]}`)
}

test "on every street, a record is believed just when it's from the fewest days to seven" {
  for number in 1..=last_street {
    for days in -1..=9 {
      save = "\{\"street\":1,\"visits\":[[{number},\{\"best\":{days}\}]]\}"
      is_possible = fewest_days_on(number) <= days <= 7
      expect (json.try_decode<Progress>(save) is not none) == is_possible
      expect salvage(save).map(kept => kept.visit(number).best)
        == some(if is_possible { some(days) } else { none })
    }
  }
}
