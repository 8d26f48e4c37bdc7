import widgets/dialog
import ../art/props { PropIcon }
import ../rules/acts { Act }
import ../wording { rule_of }

pub view Help(on.close) {
  <dialog.Dialog class="help" aria-label="How to play" on.close={on.close()}>
    <header>
      <h2>"The caretaker's handbook"</h2>
      <button class="ghost" on.click={on.close()}>"Close"</button>
    </header>
    <Tip act={:review} title="Read the chronicles.">
      "Both towers write down every incident. Each gives sleep, food, laundry and pride from 1 to 5 points a unit, and never changes its mind. Work out those points, and pencil them into your notes."
    </Tip>
    <Tip act={:soup} title="Play one card a day.">
      "The tower that gives or suffers feels owed more, and the other feels owed less, each by its own standards. So look for what one gives cheaply and the other prizes."
    </Tip>
    <Tip act={:apology} title="Repayments are large.">{rule_of(:repayment)}</Tip>
    <Tip act={:pipe} title="Mishaps buy time.">{rule_of(:mishap)}</Tip>
    <Tip act={:tuba} title="Mind the night.">
      {rule_of(:revenge)}" A revenge's victim always thinks that it went too far."
    </Tip>
    <Tip act={:rooster} title="Steer their revenges.">
      "“Up their sleeve” gives the amounts owed at dusk that lead to each one, as in “Picked when owed 4 to 6”. Where a tower values two the same, one is “Passed over for” the other. These lines come from your notes, and appear once those give a value to every revenge that the tower has left."
    </Tip>
    <Tip act={:feast} title="Make peace.">
      "You have seven days to reach a morning on which neither tower feels owed."
    </Tip>
    <h3>"On the avenues"</h3>
    <Tip act={:mice} title="No trick works twice.">
      "A revenge that a tower takes during your week is spent, and is crossed out up its sleeve. It picks the nearest of those it has left, and with none left it does nothing, and stays owed. Undo and Start over give them back. The sixty years spent none."
    </Tip>
    <Tip act={:ironing} title="Read the almanac.">
      "It tells all seven days in advance. In rain, no favor can be sent. In wind, favors go only with the wind, from the tower that it names to the other. Weather never stops a repayment, a mishap, sweeping or a revenge."
    </Tip>
    <Tip act={:doorbell} title="Use their nights out.">
      "A tower that's out takes no revenge that night, spends none, and stays owed. It can still suffer one."
    </Tip>
  </dialog.Dialog>
}

view Tip(act: Act, title: Str, children: view()) {
  <div class="tip"><PropIcon act={act}/><p><b>"{title} "</b>children()</p></div>
}
