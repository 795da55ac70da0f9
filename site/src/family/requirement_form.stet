// Where a coordinator changes the hours that one family owes.
import editing { Draft }
import /share/units { in_words }
import /src/ledger { Requirement }
import /src/requirements
import /src/statements { PartOfTerm }
import /src/terms { ListedTerm }
import ../parts { Field, FormButtons, FormDialog }

pub view RequirementDialog(
  family_id: Str,
  term: ListedTerm,
  required: Requirement,
  part: PartOfTerm?,
  on.close,
) {
  var draft = Draft.of(required)

  <FormDialog title="This family's requirement" on.close={on.close()}>
    <form
      edits={edit @draft}
      key={term.id}
      on.submit={
        await Server.requirements.set(term.id, family_id, form)
        on.close()
      }
    >
      <p>
        "The usual requirement for {term.plan.name} is {in_words(term.plan.required)}. To excuse this family, enter 0."
      </p>
      if part is some(known) and known.required != term.plan.required {
        <p>"Its dates give {in_words(known.required)}. Enter that to have it follow them."</p>
      }
      <Field label="Hours required" inputmode="decimal" value={edit @draft} required/>
      <FormButtons submit="Save" on.cancel={on.close()}/>
    </form>
  </FormDialog>
}
