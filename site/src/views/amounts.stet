import icons { Icon }
import ../rules/acts { Act, Concern }

// What an act is made of, as in "3 sleep, 1 pride".
pub view Amounts(act: Act) {
  <span class="amounts">
    for concern in act.concerns() {
      <span class="amount">
        <ConcernIcon concern={concern}/>"{act.amount(concern)} {concern.name}"
      </span>
    }
  </span>
}

pub view ConcernIcon(concern: Concern) {
  <span class="concern {concern.name}">
    match concern {
      :sleep => <Icon name={icons.moon}/>
      :food => <Icon name={icons.apple}/>
      :laundry => <Icon name={icons.shirt}/>
      :pride => <Icon name={icons.crown}/>
    }
  </span>
}
