// Takes an order from someone who has come to the counter or rung up.
import calls
import router
import ../../../src/counter
import ../../../src/orders { Quote }
import ../controls { Field, FormButtons, FormDialog }
import ../item_card { ItemCard }
import ../order_views { QuantityField }

pub view WalkInForm(title: Str, quote: Quote, on.close) {
  live decision = calls.deciding_on(quote)

  <FormDialog title={title} on.close={on.close()}>
    <form
      on.submit={
        number = await Server.counter.place(@decision.seen, form)
        router.push("/orders/{number}")
      }
    >
      <ItemCard item={quote.item}/>
      <Field
        label="Their name and phone"
        name="customer"
        required
        autocomplete="off"
        data-never-store=""
      />
      <QuantityField item={quote.item}/>
      <FormButtons submit="Place order" on.cancel={on.close()}/>
    </form>
  </FormDialog>
}
