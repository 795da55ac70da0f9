// Whether a family has paid its fee, and the dialog that records that.
import editing { Draft }
import /src/ledger { Paid }
import /src/overview { FamilyLine }
import /src/payments
import ../parts { Field, FormButtons, FormDialog }
import ../wording { dollars }

pub view PaymentCell(family: FamilyLine, term_id: Str) {
  live due = family.standing.fee - family.standing.paid
  var is_recording = false

  if family.standing.fee == 0 and family.standing.paid == 0 {
    "–"
  } else {
    <button class="small" on.click={@is_recording = true}>
      if @due > 0 {
        <span class="status warning">"{dollars(@due)} due"</span>
      } else if @due < 0 {
        <span class="status danger">"Refund {dollars(-@due)}"</span>
      } else {
        <span class="status success">"Paid"</span>
      }
      <span class="sr-only">" ({family.name})"</span>
    </button>
  }
  if @is_recording {
    <PaymentDialog family={family} term_id={term_id} on.close={@is_recording = false}/>
  }
}

view PaymentDialog(family: FamilyLine, term_id: Str, on.close) {
  var draft = Draft.of(family.standing.paid).preset((edit new) => {
    if Paid.of(family.standing.fee) is some(in_full) { new.set(in_full) }
  })

  <FormDialog title="Payment from the {family.name} family" on.close={on.close()}>
    <form
      edits={edit @draft}
      key={term_id}
      on.submit={
        await Server.payments.record(term_id, family.id, form)
        on.close()
      }
    >
      <p>
        "The fee is {dollars(family.standing.fee)}, and {dollars(family.standing.paid)} has been recorded so far."
      </p>
      <Field
        label="Total paid, less any refund ($)"
        inputmode="decimal"
        value={edit @draft}
        required
      />
      <FormButtons submit="Record" on.cancel={on.close()}/>
    </form>
  </FormDialog>
}
