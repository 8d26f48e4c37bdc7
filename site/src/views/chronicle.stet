// One tower's illustrated account, newest first.
import ./amounts { Amounts }
import ../art/plate { Plate }
import ../game
import ../rules/feud { Entry }
import ../rules/sides { Side }
import ../stories { story }
import ../wording { date_of, signed }

pub view Chronicle(side: Side) {
  if game.is_celebrating { <p class="stamp">"Account closed"</p> }
  <ol key={game.puzzle.name} class="chronicle" aria-label="{game.name(side)}'s chronicle">
    for i, entry in reverse game.account(side) key i { <Line side={side} entry={entry}/> }
  </ol>
}

view Line(side: Side, entry: Entry) {
  told = story(entry.incident.act)

  <li class="entry" class.grievance={entry.points > 0}>
    <div class="frame">
      <Plate side={side} entry={entry} is_forgiven={game.is_celebrating}/>
    </div>
    <h3>
      <span class="date">{date_of(entry.round)}</span>" "<span class="title">{told.title}</span>
    </h3>
    <b class="points">{signed(entry.points)}</b>
    <p class="telling">
      if entry.points > 0 { {told.grievance} } else { {told.excuse} }
    </p>
    <p class="facts">
      <Amounts act={entry.incident.act}/>
      if game.notes.at(side).worth(entry.incident.act) is some(guess) {
        if guess == entry.points.abs() {
          <span class="check">"✓ fits"</span>
        } else {
          <span class="check wrong">"✗ notes say {guess}"</span>
        }
      }
    </p>
  </li>
}
