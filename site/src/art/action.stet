// What crosses the yard while a round is shown. The motion is all in action.css.
import ./props { Prop }
import ../rules/acts { Act }
import ../rules/beats { Beat }
import ../rules/round { Incident, Round }
import ../rules/sides { Side }
import ../stories { story }

pub view Action(round: Round, beat: Beat) {
  if beat.is_night {
    for side in Side.all {
      revenge = round.revenge_by(side) else continue
      if beat == :striking {
        <Missile revenge={revenge}/>
      } else {
        <Impact act={revenge.act} side={revenge.loser}/>
      }
    }
  } else if round.deed is some(deed) {
    match (beat, deed.act.kind) {
      (:doing, :mishap) => <g class="smuggled at-{deed.loser.name}"><Prop act={deed.act}/></g>
      (:done, :mishap) => <Impact act={deed.act} side={deed.loser}/>
      (:doing, _) => <Basket deed={deed}/>
      (:done, _) => <Impact act={deed.act} side={deed.loser.other()}/>
      else => {}
    }
  }
}

view Basket(deed: Incident) {
  <g class="basket at-{deed.loser.other().name}">
    <path d="M0 0v8M-38 70l38 -62l38 62"/>
    <g transform="translate(0 48)"><Prop act={deed.act}/></g>
    <path
      class="tan"
      d="M-40 70h80l-8 26h-64zM-37 79h74M-34 88h68M-20 70l3 26M0 70v26M20 70l-3 26"
    />
  </g>
}

view Missile(revenge: Incident) {
  <g class="missile at-{revenge.loser.name}">
    <g class="lob">
      <circle class="white" r="42" stroke="none" opacity="0.75"/><Prop act={revenge.act}/>
    </g>
  </g>
}

// An act arriving at a tower, in a burst if it hurts and in a cloud if it pleases.
view Impact(act: Act, side: Side) {
  <g class="impact at-{side.name}">
    if act.kind is :mishap | :revenge {
      <path
        fill="#ffe68a"
        d="M0 -78l16 22l30 -16l2 28l34 0l-16 26l22 20l-24 14l14 30l-30 2l-4 28l-28 -14l-18 20l-16 -22l-30 14l0 -28l-32 -4l16 -26l-24 -18l24 -16l-14 -28l32 0l4 -28l26 16z"
      />
    } else {
      <path
        fill="#ffe9ee"
        d="M-30 -56q30 -30 60 0q42 -2 36 38q26 32 -6 56q-8 38 -44 26q-18 18 -36 0q-38 8 -42 -28q-28 -26 -4 -54q-6 -40 36 -38z"
      />
    }
    <g transform="translate(0 -16) scale(1.15)"><Prop act={act}/></g>
    <text class="noise" y="42">{story(act).noise}</text>
  </g>
}
