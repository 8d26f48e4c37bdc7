// The state of play, and everything that changes it.
import ./rules/feud { Feud }
import ./rules/sides { Side }
import ./rules/streets { named_streets }

pub live street = named_streets[0]
pub live feud = Feud(@street.setup)

pub fn name(side: Side) -> Text { @street.houses.at(side).title }
