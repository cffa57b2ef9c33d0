// The representatives and the accounts. Other modules refer to each by its position in its list.
import ./geo { Place }

// Workloads and capacities are exact, so that a workload on the edge of its band is judged exactly.
pub type Quantity = Decimal(4)

// The limit applies to totals too. It lets a band be worked out exactly in 128 bits.
pub type Amount = Quantity where 0 <= it <= 1_000_000_000_000

pub data Rep { id: Text, base: Place, capacity: Amount }

// Who has an account today. Someone who has departed isn't among the representatives.
pub type Holder = nobody | departed(Text) | held(Size) | locked(Size) | protected(Size)

pub fn Holder.rep(self) -> Size? {
  match self {
    :held(rep) | :locked(rep) | :protected(rep) => rep
    :nobody | :departed(_) => none
  }
}

// Who the account has to stay with. To a plan, protection is one more lock.
pub fn Holder.lock(self) -> Size? {
  match self {
    :locked(rep) | :protected(rep) => rep
    :nobody | :departed(_) | :held(_) => none
  }
}

pub data Account {
  id: Text,
  customer: Text?,  // The same for all branches of one customer, however each spelled its name.
  place: Place,
  workload: Amount,
  holder: Holder,
}
