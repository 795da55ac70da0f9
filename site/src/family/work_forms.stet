// The dialogs in which a parent logs hours, and changes them.
import editing { Draft }
import locale
import time
import widgets/toasts
import /src/entries { ShownEntry }
import /src/rows { TermPlan, Work }
import /src/terms { ListedTerm }
import ../parts { Field, FormButtons, FormDialog, JobField }

// Today, or the last day of a term that has ended.
fn likeliest_day(plan: TermPlan, now: Moment) -> time.Date {
  today = locale.local_date(now) else time.date(now)
  if today < plan.last_day { today } else { plan.last_day }
}

pub view LogDialog(term: ListedTerm, on.close) {
  var opened = Clock.now()
  var draft =
    Draft<Work>.blank().preset((edit new) => new.day.set(likeliest_day(term.plan, @opened)))

  <FormDialog title="Log hours for {term.plan.name}" on.close={on.close()}>
    <form
      edits={edit @draft}
      key={term.id}
      on.submit={
        _ = await Server.entries.log(term.id, form)
        toasts.show("Thank you! Your hours are with the coordinator.", kind: :success)
        on.close()
      }
    >
      <WorkFields work={edit @draft}/>
      <FormButtons submit="Send for approval" on.cancel={on.close()}/>
    </form>
  </FormDialog>
}

pub view WorkEditor(entry: ShownEntry, term: ListedTerm, on.close) {
  var draft = Draft.of(entry.work)

  <FormDialog title="Edit hours for {term.plan.name}" on.close={on.close()}>
    <form
      edits={edit @draft}
      key={entry.id}
      on.submit={
        await Server.entries.update(entry.id, form)
        on.close()
      }
    >
      <WorkFields work={edit @draft}/>
      <FormButtons submit="Send for approval" on.cancel={on.close()}/>
    </form>
  </FormDialog>
}

view WorkFields(edit work: Draft<Work>) {
  <div class="pair">
    <Field label="Day" type="date" value={edit @work.day} required/>
    <Field
      label="Hours worked"
      inputmode="decimal"
      placeholder="Such as 1.5"
      value={edit @work.hours}
      required
      autofocus
    />
  </div>
  <JobField job={edit @work.job}/>
  <Field
    label="Note (optional)"
    placeholder="Such as who came, and what you did"
    value={edit @work.note}
  />
}
