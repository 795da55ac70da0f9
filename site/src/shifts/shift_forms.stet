// The dialogs in which a coordinator posts shifts, and edits them.
import editing { Draft }
import widgets/toasts
import /src/schedule { ShiftPlan }
import /src/shifts { ListedShift }
import /src/terms { ListedTerm }
import ../parts { Field, FormButtons, FormDialog, JobField }

pub view PostDialog(term: ListedTerm, on.close) {
  var draft = Draft<ShiftPlan>.blank()

  <FormDialog title="Post a shift in {term.plan.name}" on.close={on.close()}>
    <form
      edits={edit @draft}
      key={term.id}
      on.submit={
        ids = await Server.shifts.post(term.id, form)
        toasts.show("Posted {ids.size.with_noun("shift", "shifts")}.", kind: :success)
        on.close()
      }
    >
      <ShiftFields plan={edit @draft}/>
      <Field label="Repeat weekly up to (optional)" type="date" name="weekly_until"/>
      <FormButtons submit="Post" on.cancel={on.close()}/>
    </form>
  </FormDialog>
}

pub view ShiftEditor(shift: ListedShift, on.close) {
  var draft = Draft.of(shift.plan)

  <FormDialog title="Edit shift" on.close={on.close()}>
    <form
      edits={edit @draft}
      key={shift.id}
      on.submit={
        await Server.shifts.update(shift.id, form)
        on.close()
      }
    >
      <ShiftFields plan={edit @draft}/>
      <FormButtons submit="Save" on.cancel={on.close()}/>
    </form>
  </FormDialog>
}

view ShiftFields(edit plan: Draft<ShiftPlan>) {
  <div class="pair">
    <Field label="Day" type="date" value={edit @plan.slot.day} required/>
    <Field label="Start time" type="time" value={edit @plan.slot.start} required/>
    <Field label="Length in hours" inputmode="decimal" value={edit @plan.slot.length} required/>
    <Field label="Places" inputmode="numeric" value={edit @plan.places} required/>
  </div>
  <JobField job={edit @plan.slot.job}/>
  <Field
    label="Note (optional)"
    placeholder="Such as where to meet, and what to bring"
    value={edit @plan.note}
  />
}
