// The dialogs that invite someone, and that put them in a family.
import editing { Draft }
import widgets/toasts
import /src/families { ListedFamily }
import /src/people { Person }
import ../parts { Field, FormButtons, FormDialog }

pub view InviteDialog(choices: List<ListedFamily>, family_id: Str = "", on.close) {
  <FormDialog title="Invite someone" on.close={on.close()}>
    <form
      on.submit={
        // allow(unchecked-edit): the family is only a suggestion for someone new.
        await Server.people.invite(form)
        toasts.show("The invitation is on its way.", kind: :success)
        on.close()
      }
    >
      <Field label="Their name" name="name" required autocomplete="off"/>
      <Field label="Their email" name="email" type="email" required autocomplete="off"/>
      <label>
        "Their family"
        <select name="family_id" value={family_id}><FamilyOptions choices={choices}/></select>
      </label>
      <label>
        "Their role"
        <select name="role">
          <option value="parent">"Parent"</option>
          <option value="coordinator">"Coordinator, who sees every family"</option>
        </select>
      </label>
      <FormButtons submit="Send invitation" on.cancel={on.close()}/>
    </form>
  </FormDialog>
}

pub view MoveDialog(person: Person, choices: List<ListedFamily>, on.close) {
  var draft = Draft.of(person.family_id else "")

  <FormDialog title="{person.name}'s family" on.close={on.close()}>
    <form
      edits={edit @draft}
      key={person.id}
      on.submit={
        await Server.people.set_family(person.id, form)
        on.close()
      }
    >
      <label>
        "Their family" <select value={edit @draft}><FamilyOptions choices={choices}/></select>
      </label>
      <p class="muted">"They'll see this family's hours, and whether it has asked for help."</p>
      <FormButtons submit="Save" on.cancel={on.close()}/>
    </form>
  </FormDialog>
}

view FamilyOptions(choices: List<ListedFamily>) {
  <option value="">"No family"</option>
  for family in choices { <option value={family.id}>{family.details.name}</option> }
}
