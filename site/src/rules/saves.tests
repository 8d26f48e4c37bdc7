// Writes saves for the tests. Each part is given as JSON text, so that a test can damage it.
import ./places { Place }

// A save in which the player is at `current`, or that doesn't say where they are.
pub fn save_of(current: Place?, visits: [(Place, Text)] = []) -> Text {
  var streets = List<Text>(), avenues = List<Text>()
  for (place, visit) in visits {
    match place {
      :street(number) => streets.push("[{number},{visit}]")
      :avenue(avenue) => avenues.push("[\"{avenue.name}\",{visit}]")
    }
  }

  here: Text = match current {
    some(:street(number)) => "\"street\":{number},"
    some(:avenue(avenue)) => "\"avenue\":\"{avenue.name}\","
    none => ""
  }

  "\{{here}\"visits\":[{streets.join(",")}],\"avenue_visits\":[{avenues.join(",")}]\}"
}

// A part that's empty is left out.
pub fn visit_of(deeds: Str = "", penciled: Str = "", best: Str = "") -> Text {
  parts = [("deeds", deeds), ("penciled", penciled), ("best", best)].filter(part => part.1 != "")
  "\{{parts.map(((name, value)) => "\"{name}\":{value}").join(",")}\}"
}
