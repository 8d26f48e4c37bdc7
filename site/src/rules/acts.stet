// Everything that can happen between the towers, and how much of daily life each act touches.
import json { Json }

pub type Concern = sleep | food | laundry | pride

// The caretaker arranges the first three kinds. Only a tower takes revenge.
pub type Kind = favor | repayment | mishap | revenge

pub type Amount = Int where 0 <= it <= 6

// The amounts are plain facts, which nobody disputes. The towers differ over what they're worth.
pub table Act | kind: Kind | sleep: Amount | food: Amount | laundry: Amount | pride: Amount {
  slippers    | :favor     | 3             | 0            | 0               | 0
  soup        | :favor     | 0             | 3            | 0               | 0
  ironing     | :favor     | 0             | 0            | 4               | 0
  rosette     | :favor     | 0             | 0            | 0               | 4
  cocoa       | :favor     | 4             | 1            | 0               | 0
  cake        | :favor     | 0             | 4            | 0               | 1
  quilt       | :favor     | 2             | 0            | 3               | 0
  scarves     | :favor     | 0             | 0            | 2               | 3
  hush        | :repayment | 6             | 0            | 0               | 0
  feast       | :repayment | 0             | 5            | 0               | 1
  washer      | :repayment | 0             | 0            | 6               | 0
  apology     | :repayment | 0             | 0            | 0               | 6
  breakfast   | :repayment | 3             | 3            | 0               | 0
  alarm       | :mishap    | 3             | 0            | 0               | 0
  fridge      | :mishap    | 1             | 3            | 0               | 0
  pipe        | :mishap    | 1             | 0            | 3               | 0
  sign        | :mishap    | 0             | 0            | 0               | 3
  souffle     | :mishap    | 0             | 2            | 0               | 1
  pink        | :mishap    | 0             | 0            | 2               | 1
  doorbell    | :revenge   | 2             | 0            | 0               | 0
  salt        | :revenge   | 0             | 2            | 0               | 0
  socks       | :revenge   | 0             | 0            | 2               | 0
  mustache    | :revenge   | 0             | 0            | 0               | 2
  tuba        | :revenge   | 3             | 0            | 0               | 1
  pie         | :revenge   | 0             | 2            | 0               | 1
  kippers     | :revenge   | 0             | 1            | 3               | 0
  bloomers    | :revenge   | 0             | 0            | 1               | 2
  rooster     | :revenge   | 4             | 1            | 0               | 0
  goat        | :revenge   | 0             | 4            | 1               | 0
  beets       | :revenge   | 0             | 0            | 4               | 1
  limerick    | :revenge   | 1             | 0            | 0               | 4
  fireworks   | :revenge   | 5             | 0            | 2               | 0
  mice        | :revenge   | 2             | 5            | 0               | 0
  pigeons     | :revenge   | 2             | 0            | 5               | 0
  review      | :revenge   | 0             | 2            | 0               | 5
}

pub Act is Json

pub fn Act.amount(self, concern: Concern) -> Amount {
  match concern {
    :sleep => @sleep
    :food => @food
    :laundry => @laundry
    :pride => @pride
  }
}

pub fn Act.concerns(self) -> List<Concern> { Concern.all.filter(concern => @amount(concern) > 0) }
