// The hours that are waiting for a coordinator.
import calls { Seen }
import icons
import locale
import extra/data_table { DataTable, column }
import widgets/toasts
import /share/units { figure, in_words }
import /src/review { QueuedEntry }
import ../layout { Shell }
import ../parts { Empty, FamilyLink, Field, FormButtons, FormDialog, WorkCell }
import ../wording { describe }

view ReviewScreen() at "/review" in Shell {
  live queue = await Server.review.queue()

  <title>"Review"</title>
  <hgroup>
    <h1>"Review"</h1>
    <p>"{in_words(@queue.sum(queued => queued.entry.work.hours))} waiting for approval"</p>
  </hgroup>
  if @queue.is_empty() {
    <Empty icon={icons.coffee}><p>"You're all caught up."</p></Empty>
  } else {
    <QueueTable queue={@queue}/>
  }
}

view QueueTable(queue: List<QueuedEntry>) {
  live columns = [
    column("family", "Family", cell_class: "card-top", also_shows: ["entry.logged_by"]),
    column("entry.work.job", "Work", cell_class: "wrap", also_shows: ["entry.work.note"]),
    column("entry.work.day", "Day"),
    column("entry.work.hours", "Hours"),
    data_table.actions_column("Decision", width: 220),
  ]
  live table = data_table.table(
    queue,
    queued => queued.entry.id,
    @columns,
    default_sort: "entry.work.day",
    selectable: true,
  )

  // The selection is cleared first, since it's out of date even if the call is refused.
  action approve_selected() {
    skip if running

    ticked = @table.rows_when_selected().map(queued => queued.entry)
    chosen = ticked.filter(entry => queue.any(queued => queued.entry.id == entry.id))
    @table.clear_selection()

    // allow(unchecked-edit): each row is as it was when it was ticked.
    await Server.review.approve_all(Seen.of(chosen))
    toasts.show("Approved {in_words(chosen.sum(entry => entry.work.hours))}.", kind: :success)
  }

  <DataTable table={@table} label="Hours waiting for approval">
    view buttons() {
      <button class="primary" disabled={@table.selected.is_empty()} on.click={approve_selected()}>
        "Approve selected"
      </button>
    }
    view cell(queued, field) {
      match field {
        "family" => <FamilyCell queued={queued}/>
        "entry.work.job" => <WorkCell work={queued.entry.work}/>
        "entry.work.day" => <DayCell queued={queued}/>
        "entry.work.hours" => "{figure(queued.entry.work.hours)}"
        else => <DecisionButtons queued={queued}/>
      }
    }
  </DataTable>
}

view FamilyCell(queued: QueuedEntry) {
  <div class="two-lines">
    <FamilyLink id={queued.family_id} name={queued.family} term_id={queued.term_id}/>
    <small>{queued.entry.logged_by}</small>
  </div>
}

view DayCell(queued: QueuedEntry) {
  <span class="with-badges">
    {locale.date(queued.entry.work.day, :month_and_day)}
    if queued.may_be_duplicate { <span class="badge warning">"Logged twice?"</span> }
  </span>
}

view DecisionButtons(queued: QueuedEntry) {
  live decision = calls.deciding_on(queued.entry)
  live what = "{describe(queued.entry.work)} for {queued.family}"
  var is_sending_back = false

  <div class="row decision">
    <button class="ghost small" aria-label="Send back {@what}" on.click={@is_sending_back = true}>
      "Send back"
    </button>
    <button
      class="small"
      aria-label="Approve {@what}"
      on.click={await Server.review.approve(@decision.seen)}
    >
      "Approve"
    </button>
  </div>
  if @is_sending_back {
    <FormDialog title="Send back {@what}?" on.close={@is_sending_back = false}>
      <form on.submit={await Server.review.send_back(@decision.seen, form)}>
        <Field label="Tell the family why" name="reason" required autocomplete="off"/>
        <FormButtons submit="Send them back" on.cancel={@is_sending_back = false}/>
      </form>
    </FormDialog>
  }
}
