// The counter's tabs. Four of them each show a queue of orders.

pub type Tab = to_fill | ready | corrected | to_put_back | everything | returns

// An order is `corrected` as well while nobody has decided about a correction to it.
pub type Queue = to_fill | ready | corrected | everything

pub table Tab.queue(self) -> Queue? {
  :to_fill                 => :to_fill
  :ready                   => :ready
  :corrected               => :corrected
  :everything              => :everything
  :to_put_back or :returns => none
}
