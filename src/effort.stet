// The time that a contract takes to resolve doesn't go by its size. So that work says what it's
// about to do, and a caller who can't wait for it may stop it.

// Is told of steps before they're taken, and fails to stop them. A step takes about a nanosecond.
pub type Spend<E> = fn(Int) fails E

// The Spend for work outside a write. Nobody else waits for that, and the request's own limits on
// time and memory end it.
pub fn unlimited(_steps: Int) {}

pub type Budget { pub steps: Int }
pub data OverBudget {}

pub fn Budget.spend(edit self, steps: Int) {
  if steps > @steps { fail OverBudget {} }
  @steps -= steps
}
