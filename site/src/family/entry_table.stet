// The hours that a family has logged in a term.
import calls
import icons { Icon }
import locale
import extra/data_table { column }
import widgets/dialog
import widgets/menus { MenuItem }
import /share/units { figure }
import /src/entries { ShownEntry }
import /src/statements { FamilyTerm }
import /src/terms { ListedTerm }
import ../parts { Card, WorkCell }
import ../wording { describe }
import ./work_forms { WorkEditor }
import /src/review

pub view EntryTable(logged: List<ShownEntry>, term: ListedTerm, family: FamilyTerm) {
  live columns = [
    column("work.job", "Work", cell_class: "card-top wrap"),
    column("work.day", "Day"),
    column("work.hours", "Hours"),
    column("logged_by", "Logged by", cell_class: "wide-only"),
    column("verdict", "Status", cell_class: "wrap"),
    data_table.actions_column("Actions"),
  ]
  live table = data_table.table(logged, entry => entry.id, @columns, default_sort: "-work.day")

  <Card title="Logged hours" icon={icons.clock} class="logged">
    <data_table.Table
      table={@table}
      label="Logged hours"
      empty="No hours have been logged in this term."
    >
      view cell(entry, field) {
        match field {
          "work.job" => <WorkCell work={entry.work}/>
          "work.day" => "{locale.date(entry.work.day, :month_and_day)}"
          "work.hours" => "{figure(entry.work.hours)}"
          "logged_by" => if entry.is_credited { "–" } else { "{entry.logged_by}" }
          "verdict" => <VerdictCell entry={entry}/>
          else => if not term.is_closed { <EntryMenu entry={entry} term={term} family={family}/> }
        }
      }
    </data_table.Table>
    if @table.page_count > 1 { <data_table.Footer table={@table}/> }
  </Card>
}

view VerdictCell(entry: ShownEntry) {
  <div class="two-lines">
    match entry.verdict {
      :waiting => <span class="status warning">"Waiting"</span>
      :approved if entry.is_credited => {
        <span class="status success">"Credited"</span>
        <small>"from a shift, by {entry.decided_by}"</small>
      }
      :approved => {
        <span class="status success">"Approved"</span>
        <small>"by {entry.decided_by}"</small>
      }
      :sent_back => {
        <span class="status danger">"Sent back"</span>
        <small>"{entry.decided_by}: “{entry.reason}”"</small>
      }
    }
  </div>
}

view EntryMenu(entry: ShownEntry, term: ListedTerm, family: FamilyTerm) {
  live decision = calls.deciding_on(entry)
  live may_change = family.is_own and entry.verdict is not :approved
  live may_undo = family.may_manage and entry.verdict is not :waiting and not entry.is_credited
  var is_editing = false

  action remove() {
    skip if running

    if await dialog.confirm(
      "Remove {describe(entry.work)}?",
      accept: "Yes, remove",
      is_destructive: true,
    ) {
      await Server.entries.remove(@decision.seen)
    }
  }

  if @may_change or @may_undo {
    <menus.Menu class="ghost icon small" aria-label="Actions for {describe(entry.work)}">
      view label() { <Icon name={icons.ellipsis}/> }
      if @may_change {
        <MenuItem on.click={@is_editing = true}>
          if entry.verdict is :sent_back { "Fix and send again" } else { "Edit" }
        </MenuItem>
        <MenuItem on.click={remove()}>"Remove"</MenuItem>
      }
      if @may_undo {
        <MenuItem on.click={await Server.review.undo(@decision.seen)}>"Undo the decision"</MenuItem>
      }
    </menus.Menu>
  }
  if @is_editing {
    <WorkEditor entry={entry} term={term} on.close={@is_editing = false}/>
  }
}
