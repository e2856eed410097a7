// An offer's bill, where the committee records payments and refunds.
import calls
import widgets/dialog
import ../../share/deal { Note }
import ../../share/money { Amount, Usd, dollars }
import ../../src/bookings
import ../../src/summary { Summary }
import ./evening_parts { EveningList }
import ./form_parts { Field, FormButtons, FormDialog }
import ./offer_parts { Bill, BillLine }

pub view BillCard(offer: Summary, how_to_pay: Str, may_decide: Bool) {
  <aside class="card stack">
    <h2>"The bill"</h2>
    match offer.standing {
      :accepted => <Bill deal={offer.deal}><Balance offer={offer}/></Bill>
      :canceled => {
        <EveningList evenings={offer.deal.evenings}/>
        <p class="muted">"The booking was canceled, so there's no rent to pay."</p>
        <dl class="bill"><Balance offer={offer}/></dl>
      }
      else => <Bill deal={offer.deal}>
        <BillLine label="Cash offered" amount={offer.deal.cash()}/>
      </Bill>
    }
    if may_decide {
      <MoneyButtons offer={offer}/>
    } else if offer.balance > 0 and not how_to_pay.is_blank() {
      <p class="alert">{how_to_pay}</p>
    }
  </aside>
}

view Balance(offer: Summary) {
  if offer.paid > 0 { <BillLine label="Paid" amount={-offer.paid}/> }
  if offer.balance < 0 {
    <BillLine label="Refund due" amount={-offer.balance}/>
  } else {
    <BillLine label="Cash still due" amount={offer.balance}/>
  }
}

view MoneyButtons(offer: Summary) {
  live decision = calls.deciding_on(offer)

  <TransferButton
    label="Record a payment"
    is_offered={offer.standing is :accepted | :canceled}
    usual={offer.balance}
    on.record={
      due_back = max(0, value.amount - offer.balance)
      if due_back > 0
          and not await dialog.confirm(
            "Record {dollars(value.amount)}, which is more than is due?",
            detail: "That leaves {dollars(due_back)} due back to {offer.group}.",
            accept: "Record it anyway",
            decline: "Go back",
          ) {
        fail calls.invalid("That wasn't recorded.")
      }

      await Server.bookings.record_payment(@decision.seen, value.amount, value.note, due_back)
    }
  />
  <TransferButton
    label="Refund or correct a payment"
    is_offered={offer.paid > 0}
    usual={-offer.balance}
    on.record={await Server.bookings.record_refund(@decision.seen, value.amount, value.note)}
  />
  <TransferButton
    label="Take back a refund"
    is_offered={offer.refunded > 0}
    usual={0}
    on.record={await Server.bookings.take_back_refund(@decision.seen, value.amount, value.note)}
  />
}

data Transfer { amount: Amount, note: Note }

// An open form stays if someone else settles the bill, so that it can say why it's refused.
view TransferButton(label: Str, is_offered: Bool, usual: Usd, on.record: Transfer) {
  var is_open = false

  if is_offered {
    <button class.primary={usual > 0} on.click={@is_open = true}>{label}</button>
  }
  if @is_open {
    <FormDialog title={label} on.close={@is_open = false}>
      // allow(unchecked-edit): The amount is only a suggestion, for a new entry.
      <form
        on.submit={
          await on.record(form)
          @is_open = false
        }
      >
        <Field
          label="Amount, in dollars"
          name="amount"
          inputmode="decimal"
          value={if usual > 0 { usual.text() } else { "" }}
          required
        />
        <Field label="Note" name="note" placeholder="Check 1042"/>
        <FormButtons submit="Record it" on.cancel={@is_open = false}/>
      </form>
    </FormDialog>
  }
}
