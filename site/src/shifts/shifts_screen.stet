// Every shift in a term, for a coordinator.
import icons { Icon }
import locale
import extra/data_table { DataTable, column }
import /share/units { figure }
import /src/shifts { ListedShift }
import /src/terms { ListedTerm }
import ../coordinator/first_steps { FirstSteps }
import ../layout { Shell }
import ../term_picker { TermPicker }
import ../wording { shift_name, short_day, term_days }
import ./shift_forms { PostDialog }

view ShiftsScreen(edit term: Text? = none) at "/shifts" in Shell {
  live found = await Server.shifts.of_term(@term)

  <title>"Shifts"</title>
  if @found is some(shown) {
    <header>
      <hgroup><h1>"Shifts"</h1><p>{term_days(shown.term.plan)}</p></hgroup>
      <TermPicker shown={shown.term} on.pick={@term = value}/>
      <PostButton key={shown.term.id} term={shown.term}/>
    </header>
    <ShiftTable listed={shown.shifts} begun={shown.begun}/>
  } else {
    <FirstSteps/>
  }
}

view PostButton(term: ListedTerm) {
  var is_posting = false

  if not term.is_closed {
    <button class="primary" on.click={@is_posting = true}>
      <Icon name={icons.plus}/>"Post a shift"
    </button>
  }
  if @is_posting { <PostDialog term={term} on.close={@is_posting = false}/> }
}

type Filter = every_shift | awaiting | holding_up

view ShiftTable(listed: List<ListedShift>, begun: Set<Text>) {
  var filter = Filter.every_shift
  live holding_up = listed.filter(shift => shift.holds_up_closing)
  live awaiting = @holding_up.filter(shift => begun.has(shift.id))
  live shown = match @filter {
    :every_shift => listed
    :awaiting => @awaiting
    :holding_up => @holding_up
  }

  live columns = [
    column("plan.slot.job", "Work", cell_class: "card-top wrap", also_shows: ["plan.note"]),
    column("plan.slot.day", "Day"),
    column("plan.slot.start", "Starts"),
    column("plan.slot.length", "Hours"),
    column("held", "Places held"),
    column("stage", "Status", sortable: false, cell_class: "wrap", searchable: false),
  ]
  live table = data_table.table(@shown, shift => shift.id, @columns, default_sort: "plan.slot.day")

  <DataTable table={@table} label="Shifts" empty="There are no shifts to show.">
    view filters() {
      <div class="segmented shift-filters" role="group" aria-label="Show">
        <button aria-pressed={@filter is :every_shift} on.click={@filter = :every_shift}>
          "All"
        </button>
        <button aria-pressed={@filter is :awaiting} on.click={@filter = :awaiting}>
          "Awaiting attendance ({@awaiting.size})"
        </button>
        <button aria-pressed={@filter is :holding_up} on.click={@filter = :holding_up}>
          "Holding up closing ({@holding_up.size})"
        </button>
      </div>
    }
    view cell(shift, field) {
      slot = shift.plan.slot
      match field {
        "plan.slot.job" => <NameCell shift={shift}/>
        "plan.slot.day" => "{short_day(slot.day)}"
        "plan.slot.start" => "{locale.time(slot.start)}"
        "plan.slot.length" => "{figure(slot.length)}"
        "held" => "{shift.held} of {shift.plan.places}"
        else => <StageLabel shift={shift} has_begun={begun.has(shift.id)}/>
      }
    }
  </DataTable>
}

view NameCell(shift: ListedShift) {
  <div class="two-lines">
    <a class="row-link" href="/shifts/{shift.id}" aria-label={shift_name(shift.plan.slot)}>
      {shift.plan.slot.job.label}
    </a>
    if not shift.plan.note.is_blank() { <small>{shift.plan.note}</small> }
  </div>
}

pub view StageLabel(shift: ListedShift, has_begun: Bool) {
  match shift.stage {
    :planned if shift.holds_up_closing and has_begun => <span class="status warning">
      "Awaiting attendance"
    </span>
    :planned => <span class="status">"Posted"</span>
    :attended => <span class="status success">"Attendance taken"</span>
    :cancelled => <span class="status danger">"Cancelled"</span>
  }
}
