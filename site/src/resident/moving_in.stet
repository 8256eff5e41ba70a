// What a resident sees until the office has confirmed their flat.
import ../../../share/building { Outline }
import ../../../src/homes { OwnHome }
import ../address_form { AddressForm }
import ../words { address_text, say }

pub view MovingIn(home: OwnHome?, blocks: [(Text, Outline)]) {
  <hgroup><h1>{say(:where_you_live)}</h1><p>{say(:why_we_ask)}</p></hgroup>
  if home is some(own) {
    address = address_text(own.address)
    if own.standing == :waiting {
      <p class="alert primary" role="status">{say(:being_checked(address))}</p>
    } else {
      <p class="alert warning" role="status">{say(:not_registered(address))}</p>
    }
  }
  if blocks.is_empty() { <p class="empty">{say(:no_blocks)}</p> }
  <AddressForm
    blocks={blocks}
    submit={say(:this_is_my_flat)}
    on.choose={await Server.homes.ask(value)}
  />
}
