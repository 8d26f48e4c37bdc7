// A chronicle's picture of an incident. The chronicler draws it as large as it felt.
import ./people { Mood, Resident }
import ./props { Prop }
import ../rules/feud { Entry }
import ../rules/sides { Side }

pub view Plate(side: Side, entry: Entry, is_forgiven: Bool) {
  percent = min(30 + 4 * entry.points.abs(), 115)
  is_gift = entry.incident.act.kind is :favor | :repayment
  (ours, theirs) = if is_gift and entry.points < 0 {
    (Mood.joyful, Mood.content)
  } else if entry.points > 0 {
    (Mood.cross, Mood.joyful)
  } else {
    (Mood.content, Mood.furious)
  }

  <svg class="inked plate" viewBox="0 0 112 84" aria-hidden="true">
    <g class="subject" transform="translate(56 38) scale({F64(percent) / 100.0})">
      <Prop act={entry.incident.act}/>
    </g>
    <g transform="translate(17 85) scale(0.9)">
      <Resident look={:bun} mood={ours}/>
      <ellipse cy="-45" rx="10" ry="3" stroke="#e0a616"/>
    </g>
    <g class="side-{side.other().name}" transform="translate(95 85) scale(0.9)">
      if not is_forgiven {
        <path class="horns red fine" d="M-9 -26q-5 -6 -2 -14q2 7 8 9zM9 -26q5 -6 2 -14q-2 7 -8 9z"/>
      }
      <Resident look={:tufts} mood={theirs}/>
    </g>
  </svg>
}
