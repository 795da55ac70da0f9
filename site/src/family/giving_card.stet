// Where a family that's ahead gives hours to the pool.
import icons
import locale
import widgets/dialog
import widgets/toasts
import /share/units { figure, in_words }
import /src/gifts { ShownGift }
import /src/statements { FamilyTerm, Statement }
import /src/terms { ListedTerm }
import ../parts { Card, Field, FormButtons, FormDialog }

pub view GivingCard(family: FamilyTerm, term: ListedTerm, statement: Statement) {
  live spare = statement.standing.spare
  var is_giving = false

  <Card title="Give spare hours" icon={icons.gift} class="giving">
    if @spare > 0 and not term.is_closed {
      <p>
        <strong>"{in_words(@spare)} to spare. "</strong>
        "They won't carry over, but they could cover a family that's having a hard term."
      </p>
      if family.is_own {
        <div><button on.click={@is_giving = true}>"Give to the pool"</button></div>
      }
    } else if statement.gifts.is_empty() {
      <p class="muted">
        "Approved hours above the required {figure(statement.standing.required)} can be given to the pool."
      </p>
    }
    if not statement.gifts.is_empty() {
      <ul class="list">
        for gift in statement.gifts { <GiftRow gift={gift} family={family} term={term}/> }
      </ul>
    }
  </Card>
  if @is_giving {
    <GiveDialog term={term} spare={in_words(@spare)} on.close={@is_giving = false}/>
  }
}

view GiveDialog(term: ListedTerm, spare: Str, on.close) {
  <FormDialog title="Give hours to the pool" on.close={on.close()}>
    <form
      on.submit={
        await Server.gifts.give(term.id, form)
        toasts.show("Thank you! Your hours are in the pool.", kind: :success)
        on.close()
      }
    >
      <p>
        "Your family has {spare} to spare. Other families won't see who gave, and only the coordinator can undo a gift."
      </p>
      <Field label="Hours to give" name="hours" inputmode="decimal" required autocomplete="off"/>
      <FormButtons submit="Give" on.cancel={on.close()}/>
    </form>
  </FormDialog>
}

view GiftRow(gift: ShownGift, family: FamilyTerm, term: ListedTerm) {
  action give_back() {
    skip if running

    question = "Return {in_words(gift.hours)} to the {family.name} family?"
    if await dialog.confirm(
      question,
      "The families who asked for help may then get less.",
      accept: "Yes, return",
    ) {
      await Server.gifts.give_back(term.id, family.family_id, gift.id)
    }
  }

  <li>
    <div>
      "{gift.given_by} gave {in_words(gift.hours)}"
      <small>{locale.moment_date(gift.given_at, :month_and_day)}</small>
    </div>
    if family.may_manage and not term.is_closed {
      <button class="ghost small" aria-label="Return {in_words(gift.hours)}" on.click={give_back()}>
        "Return"
      </button>
    }
  </li>
}
