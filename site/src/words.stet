// The words that residents see. Those that only the office sees are in its screens.
import locale
import messages
import ../../share/catalogue { Dollars, Hand }

pub table Say  | text: Literal? {
  app_name     | `Fittings for Your Flat`
  account_menu | `Account`
  your_account | `Your account`
  sign_out     | `Sign out`
  go_home      | `Go to the first page`
  left_hand    | `Left-hand`
  right_hand   | `Right-hand`
  either_hand  | `Fits either side`
  cancel       | `Cancel`
}

pub Say is translated

pub fn hand_name(hand: Hand) -> Text {
  match hand {
    :left => say(:left_hand)
    :right => say(:right_hand)
    :either => say(:either_hand)
  }
}

pub fn dollars(amount: Dollars) -> Text { locale.money(amount, "HKD") }
