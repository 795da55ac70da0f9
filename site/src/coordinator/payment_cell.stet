// Whether a family has paid its fee, and the dialog that records that.
import calls { Edit }
import /src/ledger { Paid }
import /src/overview { FamilyLine }
import /src/payments
import /src/statements
import ../parts { Field, FormButtons, FormDialog }
import ../wording { dollars }

pub view PaymentCell(family: FamilyLine, term_id: Str) {
  live due = family.standing.fee - family.standing.paid
  var is_recording = false

  if family.standing.fee == 0 and family.standing.paid == 0 {
    "–"
  } else {
    <button class="small" on.click={@is_recording = true}>
      if @due > 0 {
        <span class="status warning">"{dollars(@due)} due"</span>
      } else if @due < 0 {
        <span class="status danger">"Refund {dollars(-@due)}"</span>
      } else {
        <span class="status success">"Paid"</span>
      }
      <span class="sr-only">" ({family.name})"</span>
    </button>
  }
  if @is_recording {
    <PaymentDialog family={family} term_id={term_id} on.close={@is_recording = false}/>
  }
}

// Where a payment's dialog stands with the total that's saved, which someone else may change.
type Stance =
  | opened_on(total: Paid)
  | overtaken  // The total has changed, so Record will ask.
  | asking(theirs: Paid)
  | keeping_mine(theirs: Paid)  // The question stays until the save has worked.

// A question and its answer are about one total, so they lapse when another is saved.
fn Stance.after_hearing_of(self, saved: Paid) -> Stance {
  match self {
    :opened_on(total) | :asking(total) | :keeping_mine(total) if total == saved => self
    else => :overtaken
  }
}

fn Stance.may_replace(self, saved: Paid) -> Bool {
  self == :opened_on(saved) or self == :keeping_mine(saved)
}

// This doesn't edit a Draft, which asks nothing about a change that comes before its own person's.
// The field starts at the fee, so they wouldn't see that they were replacing it.
view PaymentDialog(family: FamilyLine, term_id: Str, on.close) {
  live saved = family.standing.paid
  var stance = Stance.opened_on(family.standing.paid)

  // Comparing at the press would miss a total that was changed and then changed back.
  task follow_saved_total {
    restart on @saved

    @stance = @stance.after_hearing_of(@saved)
  }

  fn record(total: Paid) {
    if total != @saved and not @stance.may_replace(@saved) {
      @stance = :asking(@saved)
      return
    }

    _ = await Server.payments.record(term_id, family.id, Edit.of(@saved, total)) catch refusal {
      if refusal.code != "changed_elsewhere" { fail refusal }

      // Someone else's total was saved before this page had heard of it.
      current = await Server.statements.of_family(family.id, term_id)
      theirs = current?.statement?.standing.paid else fail refusal
      if theirs != total {
        @stance = :asking(theirs)
        return
      }
    }

    await on.close()
  }

  <FormDialog title="Payment from the {family.name} family" on.close={on.close()}>
    // allow(unchecked-edit): `record` says which total it replaces, and the server checks that.
    <form on.submit={await record(form)}>
      <p>
        "The fee is {dollars(family.standing.fee)}, and {dollars(@saved)} has been recorded so far."
      </p>
      // This is above the field, so that a double tap on Record can't land on an answer.
      if @stance is :asking(theirs) | :keeping_mine(theirs) {
        <div class="alert warning stack" role="alert">
          <p>
            "Someone has recorded a total of {dollars(theirs)} since you opened this. Which should be kept?"
          </p>
          <div class="row">
            <button
              type="button"
              on.click={
                @stance = :keeping_mine(theirs)
                form.submit()
              }
            >
              "Keep mine"
            </button>
            <button type="button" on.click={on.close()}>"Use theirs"</button>
          </div>
        </div>
      }
      <Field
        label="Total paid, less any refund ($)"
        name="total"
        inputmode="decimal"
        autocomplete="off"
        value="{family.standing.fee}"
        required
      />
      <FormButtons submit="Record" on.cancel={on.close()}/>
    </form>
  </FormDialog>
}
