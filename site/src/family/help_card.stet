// Where a family that's short asks for hours from the pool.
import icons
import locale
import widgets/dialog
import /share/units { in_words }
import /src/help
import /src/statements { FamilyTerm, Statement }
import /src/terms { ListedTerm }
import ../parts { Card, FormButtons, FormDialog }

pub view HelpCard(family: FamilyTerm, term: ListedTerm, statement: Statement) {
  live may_act = family.is_own and not term.is_closed
  var is_asking = false

  action withdraw() {
    skip if running

    detail = "Your family will get no hours from the pool, unless you ask again."
    if await dialog.confirm("Withdraw your request?", detail, accept: "Yes, withdraw") {
      await Server.help.withdraw(term.id)
    }
  }

  <Card title="Help from the pool" icon={icons.heart_handshake} class="help">
    if statement.request is some(request) {
      <p><strong>{outcome(statement)}</strong></p>
      <p class="muted">
        "Asked on {locale.moment_date(request.asked_at, :month_and_day)}."
        if statement.is_share_hidden {
          " You'll learn your share when the term is closed. Until then, the hours and fee shown are before any help."
        } else if not term.is_closed {
          " This share can go up or down until the term is closed."
        }
      </p>
      if not request.note.is_blank() { <blockquote>{request.note}</blockquote> }
      if @may_act {
        <div><button on.click={withdraw()}>"Withdraw request"</button></div>
      }
    } else if @may_act {
      <p>
        "Some terms are harder than others. Ask, and hours that other families have given can cover yours. Only the coordinator will know."
      </p>
      <div><button on.click={@is_asking = true}>"Ask for help"</button></div>
    } else {
      <p class="muted">"This family hasn't asked for help."</p>
    }
  </Card>
  if @is_asking {
    <AskDialog
      term={term}
      is_share_hidden={statement.is_share_hidden}
      on.close={@is_asking = false}
    />
  }
}

view AskDialog(term: ListedTerm, is_share_hidden: Bool, on.close) {
  <FormDialog title="Ask the pool for help" on.close={on.close()}>
    <form
      data-never-store=""
      on.submit={
        await Server.help.ask(term.id, form)
        on.close()
      }
    >
      <p>
        "You don't need a reason. Each pooled hour goes to the asking family with the largest gap, so the pool may not cover all of yours. "
        if is_share_hidden {
          "You'll learn your share when the term is closed."
        } else {
          "As a coordinator you'll see your share at once, but it isn't final until the term is closed."
        }
      </p>
      <label>"Note for the coordinator (optional)" <textarea name="note"></textarea></label>
      <FormButtons submit="Ask" on.cancel={on.close()}/>
    </form>
  </FormDialog>
}

fn outcome(statement: Statement) -> Text {
  if statement.is_share_hidden { return "Your request is in." }
  standing = statement.standing
  if standing.covered > 0 { return "The pool covers {in_words(standing.covered)}." }
  if standing.remaining > 0 {
    "No hours have come from the pool."
  } else {
    "No help is needed after all."
  }
}
