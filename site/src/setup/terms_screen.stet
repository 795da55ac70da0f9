// Where a coordinator adds terms, and sets their hours and fees.
import editing { Draft }
import icons
import /share/units { in_words }
import /src/rows { TermPlan }
import /src/terms { ListedTerm }
import ../parts { Empty, Field, FormButtons, FormDialog }
import ../wording { dollars, term_days }
import ./setup_layout { SetupLayout }

view TermsScreen() at "/setup/terms" in SetupLayout {
  live listed = await Server.terms.list()
  var is_adding = false

  <div><button class="primary" on.click={@is_adding = true}>"New term"</button></div>
  if @listed.is_empty() {
    <Empty icon={icons.calendar}>
      <p>"Add a term, and families can start logging their hours."</p>
    </Empty>
  }
  <ul class="list">
    for term in @listed { <TermRow term={term}/> }
  </ul>
  if @is_adding { <NewTermDialog on.close={@is_adding = false}/> }
}

view TermRow(term: ListedTerm) {
  live plan = term.plan
  var is_editing = false

  <li>
    <div>
      <strong>{@plan.name}</strong>
      <small>
        "{term_days(@plan)} · {in_words(@plan.required)} · {dollars(@plan.rate)} for each one missed"
      </small>
    </div>
    if term.is_closed {
      <span class="badge">"Closed"</span>
    } else {
      <button class="ghost small" aria-label="Edit {@plan.name}" on.click={@is_editing = true}>
        "Edit"
      </button>
    }
    if @is_editing { <TermEditor term={term} on.close={@is_editing = false}/> }
  </li>
}

view NewTermDialog(on.close) {
  var draft = Draft<TermPlan>.blank()

  <FormDialog title="Add a term" on.close={on.close()}>
    <form
      edits={edit @draft}
      key={1}
      on.submit={
        _ = await Server.terms.add(form)
        on.close()
      }
    >
      <TermFields plan={edit @draft}/>
      <FormButtons submit="Add term" on.cancel={on.close()}/>
    </form>
  </FormDialog>
}

view TermEditor(term: ListedTerm, on.close) {
  var draft = Draft.of(term.plan)

  <FormDialog title="Edit term" on.close={on.close()}>
    <form
      edits={edit @draft}
      key={term.id}
      on.submit={
        await Server.terms.update(term.id, form)
        on.close()
      }
    >
      <TermFields plan={edit @draft}/>
      <FormButtons submit="Save" on.cancel={on.close()}/>
    </form>
  </FormDialog>
}

view TermFields(edit plan: Draft<TermPlan>) {
  <Field label="Name" value={edit @plan.name} required placeholder="Spring 2027"/>
  <div class="pair">
    <Field label="First day" type="date" value={edit @plan.first_day} required/>
    <Field label="Last day" type="date" value={edit @plan.last_day} required/>
    <Field label="Hours per family" inputmode="decimal" value={edit @plan.required} required/>
    <Field label="Fee per hour ($)" inputmode="decimal" value={edit @plan.rate} required/>
  </div>
}
