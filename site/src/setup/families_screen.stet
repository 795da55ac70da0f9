// Where a coordinator adds families and invites their parents.
import editing { Draft }
import icons
import locale
import /src/families { ListedFamily }
import ../parts { Empty, Field, FormButtons, FormDialog }
import ./person_forms { InviteDialog }
import ./setup_layout { SetupLayout }

view FamiliesScreen() at "/setup/families" in SetupLayout {
  live listed = await Server.families.list()
  var inviting_to: Text? = none

  <form
    class="new-family"
    on.submit={
      _ = await Server.families.add(form)
      form.reset()
    }
  >
    <Field
      label="New family"
      name="name"
      placeholder="Family name, such as Okafor"
      required
      autocomplete="off"
    />
    <Field label="First day (optional)" type="date" name="stay.first_day"/>
    <Field label="Last day (optional)" type="date" name="stay.last_day"/>
    <button class="primary">"Add family"</button>
  </form>
  if @listed.is_empty() {
    <Empty icon={icons.house}><p>"Add each family here, and then invite its parents."</p></Empty>
  }
  <ul class="list">
    for family in @listed {
      <FamilyRow family={family} on.invite={@inviting_to = family.id}/>
    }
  </ul>
  if @inviting_to is some(family_id) {
    <InviteDialog choices={@listed} family_id={family_id} on.close={@inviting_to = none}/>
  }
}

view FamilyRow(family: ListedFamily, on.invite) {
  live name = family.details.name
  var is_editing = false

  <li>
    <div>
      <strong><a href="/families/{family.id}">{@name}</a></strong>
      <small>
        if family.parents.is_empty() { "No parents yet" } else { {locale.list(family.parents)} }
      </small>
      if family.details.stay.first_day is some(day) {
        <small>"First day {locale.date(day)}"</small>
      }
      if family.details.stay.last_day is some(day) { <small>"Last day {locale.date(day)}"</small> }
    </div>
    if not family.details.is_enrolled { <span class="badge">"Has left"</span> }
    <button class="ghost small" aria-label="Invite a parent to {@name}" on.click={on.invite()}>
      "Invite a parent"
    </button>
    <button class="ghost small" aria-label="Edit {@name}" on.click={@is_editing = true}>
      "Edit"
    </button>
    if @is_editing {
      <FamilyEditor family={family} on.close={@is_editing = false}/>
    }
  </li>
}

view FamilyEditor(family: ListedFamily, on.close) {
  var draft = Draft.of(family.details)

  <FormDialog title="Edit family" on.close={on.close()}>
    <form
      edits={edit @draft}
      key={family.id}
      on.submit={
        await Server.families.update(family.id, form)
        on.close()
      }
    >
      <Field label="Family name" value={edit @draft.name} required/>
      <div class="pair">
        <Field label="First day" type="date" value={edit @draft.stay.first_day}/>
        <Field label="Last day" type="date" value={edit @draft.stay.last_day}/>
      </div>
      <p class="muted">
        "Both are optional. A family owes hours only for its part of each open term."
      </p>
      <label><input type="checkbox" checked={edit @draft.is_enrolled}/> "Enrolled"</label>
      <p class="muted">"A family that has left keeps its records, and isn't put in new terms."</p>
      <FormButtons submit="Save" on.cancel={on.close()}/>
    </form>
  </FormDialog>
}
