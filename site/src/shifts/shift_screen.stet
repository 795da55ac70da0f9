// One shift, for a coordinator.
import calls
import locale
import widgets/dialog
import /share/units { in_words }
import /src/shifts { ShiftSheet }
import ../layout { Shell }
import ../wording { shift_name }
import ./attendance_card { AttendanceCard }
import ./shift_forms { ShiftEditor }
import ./shifts_screen { StageLabel }
import ./sign_ups_card { SignUpsCard }

view ShiftScreen(id: Text) at "/shifts/{id}" in Shell {
  live sheet = await Server.shifts.sheet(id)
  live plan = @sheet.shift.plan

  <title>{shift_name(@plan.slot)}</title>
  <p><a href="/shifts?term={@sheet.term.id}">"All shifts in {@sheet.term.plan.name}"</a></p>
  <header>
    <hgroup>
      <h1>{shift_name(@plan.slot)}</h1>
      <p class="row">
        <span>"{locale.time(@plan.slot.start)} · {in_words(@plan.slot.length)}"</span>
        <StageLabel shift={@sheet.shift} has_begun={@sheet.has_begun}/>
      </p>
    </hgroup>
    if not @sheet.term.is_closed { <ShiftButtons sheet={@sheet}/> }
  </header>
  if not @plan.note.is_blank() { <blockquote>{@plan.note}</blockquote> }
  <div class="columns sheet-cards">
    <SignUpsCard sheet={@sheet}/>
    if @sheet.shift.stage is not :cancelled { <AttendanceCard sheet={@sheet}/> }
  </div>
}

view ShiftButtons(sheet: ShiftSheet) {
  live decision = calls.deciding_on(sheet.shift)
  var is_editing = false

  action cancel() {
    skip if running

    if await dialog.confirm(
      "Cancel {shift_name(sheet.shift.plan.slot)}?",
      "This can't be undone. Families that hold places will see it marked as cancelled.",
      accept: "Yes, cancel it",
      decline: "Keep it",
      is_destructive: true,
    ) {
      await Server.shifts.cancel(@decision.seen)
    }
  }

  if sheet.shift.stage is not :cancelled and sheet.families.all(line => line.credited is none) {
    <button on.click={cancel()}>"Cancel shift"</button>
  }
  if sheet.shift.stage is :planned {
    <button on.click={@is_editing = true}>"Edit"</button>
  }
  if @is_editing {
    <ShiftEditor shift={sheet.shift} on.close={@is_editing = false}/>
  }
}
