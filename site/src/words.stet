// The words that residents see, which catalogs/zh-HK.json has in Chinese.
// Those that only the office sees are in its screens.
import locale
import messages
import ../../share/building { Address }
import ../../share/catalogue { Dollars, Hand, Name, Room }
import ../../share/order_status { Reason }

pub table Say                                 | text: Literal? {
  app_name                                    | `Fittings for Your Flat`
  account_menu                                | `Account`
  your_account                                | `Your account`
  sign_out                                    | `Sign out`
  go_home                                     | `Go to the first page`
  left_hand                                   | `Left-hand`
  right_hand                                  | `Right-hand`
  either_hand                                 | `Fits either side`
  cancel                                      | `Cancel`

  // Rooms and addresses
  entrance                                    | `Entrance`
  living_room                                 | `Living room`
  kitchen                                     | `Kitchen`
  bathroom                                    | `Bathroom`
  main_bedroom                                | `Main bedroom`
  second_bedroom                              | `Second bedroom`
  third_bedroom                               | `Third bedroom`
  balcony                                     | `Balcony`
  block                                       | `Block`
  floor                                       | `Floor`
  flat                                        | `Flat`
  ground_floor                                | `G/F`
  upper_floor(floor: Int)                     | `{floor}/F`
  address(block: Text, floor: Text, flat: Text) | `Flat {flat}, {floor}, {block}`

  // Moving in
  where_you_live                              | `Where do you live?`
  why_we_ask                                  | `Your block, floor and flat tell us the size and the hand of every fitting in your home.`
  being_checked(address: Text)                | `The office is checking that you live at {address}. You can order as soon as that's done. If that's the wrong flat, choose again below.`
  not_registered(address: Text)               | `The office doesn't have you down as living at {address}. Choose your flat again, or ask at the counter.`
  no_blocks                                   | `The office hasn't added the estate's blocks yet.`
  this_is_my_flat                             | `This is my flat`

  // Finding a part
  my_flat                                     | `My flat`
  what_needs_replacing                        | `What needs replacing? Show us where it is, and we'll find the part that fits.`
  choose_room                                 | `Choose a room`
  choose_fitting(room: Text)                  | `{room}: choose a fitting`
  flat_is_mirrored                            | `Your flat is a mirror image, so we swap left and right for you.`
  only_a_sketch                               | `This sketch isn't your real floor plan.`
  no_fittings                                 | `The office hasn't recorded your flat's fittings yet. Please ask at the counter.`
  renovated_away                              | `This was changed in a renovation, and we have no part for it.`
  back_to_flat                                | `Back to my flat`
  part_that_fits                              | `The part that fits`
  size                                        | `Size`
  hand                                        | `Hand`
  part_number                                 | `Part number`
  price_each                                  | `Price each`
  because_exception                           | `The office has recorded this part for your flat alone, in place of the standard one.`
  because_layout                              | `This is the standard part for your flat's layout on your floor.`
  because_mirrored_left                       | `Your flat is a mirror image of the standard layout, so it takes the left-hand version.`
  because_mirrored_right                      | `Your flat is a mirror image of the standard layout, so it takes the right-hand version.`
  because_mirrored_same                       | `Your flat is a mirror image of the standard layout, but this part is the same either way.`
  looks_different                             | `If yours looks different, bring the old one or a photo to the counter, and we'll correct our records.`

  // Orders
  my_orders                                   | `My orders`
  no_orders                                   | `You haven't ordered anything yet.`
  find_a_part                                 | `Find a part`
  order_it                                    | `Order it`
  how_many                                    | `How many`
  total                                       | `Total`
  place_order                                 | `Place order`
  pay_at_counter                              | `You'll pay when you collect it from the estate office.`
  in_stock                                    | `In stock`
  out_of_stock                                | `Out of stock, so it will take longer`
  already_ordered(number: Text)               | `You already have order {number} for this fitting.`
  order_number(number: Text)                  | `Order {number}`
  what_was_ordered                            | `What was ordered`
  history                                     | `History`
  status                                      | `Status`
  ordered_for                                 | `For`
  stage_placed                                | `Ordered`
  stage_ready                                 | `Ready to collect`
  stage_collected                             | `Collected`
  stage_cancelled                             | `Cancelled`
  cancelled_because(reason: Text)             | `Cancelled: {reason}`
  we_have_your_order                          | `We have your order. We'll email you when it's ready to collect.`
  come_and_collect(number: Text, total: Text) | `It's ready. Ask for order {number} at the estate office, and pay {total} there.`
  cancel_order                                | `Cancel order`
  ask_to_cancel                               | `Cancel this order?`
  yes_cancel                                  | `Yes, cancel it`
  no_keep                                     | `No, keep it`

  // Corrections
  check_the_part                              | `Check the part`
  records_changed                             | `Our records for this flat have changed`
  part_was_kept                               | `Kept the part that was ordered`
  part_was_switched(was: Text, now: Text)     | `Switched from {was} to {now}`
  size_was_kept(number: Text, was: Text, now: Text) | `Kept {number} at {was}, after its size changed to {now}`
  size_was_switched(number: Text, was: Text, now: Text) | `Switched {number} to its new size, from {was} to {now}`
  no_size                                     | `(no size given)`
  what_fits_now                               | `What we now think fits`
  records_now_give(total: Text)               | `The order hasn't been changed. If you switch to the other part, its total will be {total}.`
  records_give_nothing                        | `The order hasn't been changed, but we no longer list a part for this fitting, so it may not fit.`
  switch_part                                 | `Switch to this part`
  keep_part                                   | `Keep this part`

  // Returns
  returns                                     | `Returns`
  taken_back(quantity: Int, reason: Text)     | `{quantity} taken back: {reason}`
  refunded(amount: Text)                      | `{amount} refunded`
  replaced_by(number: Text)                   | `Replaced by order {number}`
  replaces(number: Text)                      | `This replaces parts that were taken back from order {number}.`
  didnt_fit                                   | `Didn't fit`
  faulty                                      | `Faulty`
  not_needed                                  | `Not needed`

  // Signing in
  pitch                                       | `The estate office's spare parts counter. Tell us the room and the fitting, and we'll work out the size and the hand from your block, floor and flat.`
  welcome                                     | `Welcome`
  email                                       | `Email`
  password                                    | `Password`
  sign_in                                     | `Sign in`
  forgot_password                             | `Forgot your password?`
  back                                        | `Back`
  create_account                              | `Create an account`
  your_name                                   | `Name`
  code_was_sent                               | `We've emailed you a code.`
  code                                        | `Code`
  join                                        | `Join`
  sign_in_again                               | `Sign in again`
  session_ended                               | `Your session has ended.`
  continue_as_visitor                         | `Continue as a visitor`
  may_have_joined                             | `Your account may have been created. If you can't sign in, try again.`
  send_link                                   | `Send a link`
  link_was_sent                               | `If that address has an account, a link is on its way. We send at most one every ten minutes. If your invitation has expired, ask to be invited again.`
  choose_password                             | `Choose a password`
  password_was_set                            | `Your password has been set.`
  sign_in_with_it                             | `Sign in with it`
  set_password                                | `Set password`
  get_new_link                                | `Get a new link`
  current_password                            | `Current password`
  new_password                                | `New password`
  change_password                             | `Change password`
  password_was_changed                        | `Your password has been changed.`
}

pub Say is translated

pub fn hand_name(hand: Hand) -> Text {
  match hand {
    :left => say(:left_hand)
    :right => say(:right_hand)
    :either => say(:either_hand)
  }
}

pub fn room_name(room: Room) -> Text {
  match room {
    :entrance => say(:entrance)
    :living_room => say(:living_room)
    :kitchen => say(:kitchen)
    :bathroom => say(:bathroom)
    :main_bedroom => say(:main_bedroom)
    :second_bedroom => say(:second_bedroom)
    :third_bedroom => say(:third_bedroom)
    :balcony => say(:balcony)
  }
}

pub fn reason_name(reason: Reason) -> Text {
  match reason {
    :didnt_fit => say(:didnt_fit)
    :faulty => say(:faulty)
    :not_needed => say(:not_needed)
  }
}

pub fn is_chinese() -> Bool { locale.language().starts_with("zh") }

pub fn named(name: Name) -> Text {
  if is_chinese() { name.in_chinese() } else { name.english }
}

pub fn floor_name(floor: Int) -> Text {
  if floor == 0 { say(:ground_floor) } else { say(:upper_floor(floor)) }
}

pub fn address_text(address: Address) -> Text {
  say(:address(named(address.block), floor_name(address.flat.floor), address.flat.name))
}

pub fn fitting_title(room: Room, name: Name) -> Text { "{room_name(room)}: {named(name)}" }

pub fn dollars(amount: Dollars) -> Text { locale.money(amount, "HKD") }
