// Who came to a shift, and the dialog in which a coordinator says so.
import calls { Seen }
import icons
import /share/units { Hours, figure, in_words }
import /src/attendance { Credit }
import /src/shifts { SheetLine, ShiftSheet }
import ../parts { Card, FamilyLink, FormButtons, FormDialog }
import ../wording { shift_name }
import ./family_chooser { FamilyChooser }

pub view AttendanceCard(sheet: ShiftSheet) {
  live is_taken = sheet.shift.stage is :attended
  var is_open = false

  <Card title="Attendance" icon={icons.clipboard_check} class="shifts attendance">
    if not @is_taken {
      <p class="muted">"Once the day has come, tick who came, and their hours count at once."</p>
    } else if sheet.families.all(line => line.credited is none) {
      <p class="muted">"Nobody was credited."</p>
    } else {
      <ul class="list">
        for line in sheet.families {
          hours = line.credited else continue
          <li>
            <div><FamilyLink id={line.id} name={line.name} term_id={sheet.term.id}/></div>
            {in_words(hours)}
          </li>
        }
      </ul>
    }
    if sheet.has_begun and not sheet.term.is_closed {
      <div>
        <button class.primary={not @is_taken} on.click={@is_open = true}>
          if @is_taken { "Correct attendance" } else { "Take attendance" }
        </button>
      </div>
    }
  </Card>
  if @is_open {
    <AttendanceDialog sheet={sheet} on.close={@is_open = false}/>
  }
}

view AttendanceDialog(sheet: ShiftSheet, on.close) {
  var restarts = 0

  <FormDialog title="Who came to {shift_name(sheet.shift.plan.slot)}?" on.close={on.close()}>
    <AttendanceForm
      key={@restarts}
      sheet={sheet}
      on.restart={@restarts += 1}
      on.close={on.close()}
    />
  </FormDialog>
}

// A family as it starts out on the list. The hours are then kept by their field.
data ListRow { key id: Text, name: Text, hours: Hours, is_ticked: Bool }

fn starting_rows(sheet: ShiftSheet) -> List<ListRow> {
  sheet.families.filter(line => line.sign_up.places > 0 or line.credited is not none).map(line => {
    if line.credited is some(hours) {
      return ListRow { id: line.id, name: line.name, hours, is_ticked: true }
    }

    row = new_row(line)
    ListRow { ..row, is_ticked: row.is_ticked and sheet.shift.stage is :planned }
  })
}

fn new_row(line: SheetLine) -> ListRow {
  hours = Hours(line.sign_up.slot.length) * max(1, line.sign_up.places)
  ListRow { id: line.id, name: line.name, hours, is_ticked: not line.has_logged }
}

// The list doesn't follow other people's changes, so a save says which shift it was made from.
view AttendanceForm(sheet: ShiftSheet, on.restart, on.close) {
  var opened = copy sheet.shift
  var rows = starting_rows(sheet)
  live logged = Set.of(sheet.families.filter(line => line.has_logged).map(line => line.id))
  live credited = Set.of(sheet.families.filter(line => line.has_other_credit).map(line => line.id))

  fn save(credits: List<Credit>, chosen_id: Text?) {
    if sheet.families.first_where(line => line.id == chosen_id) is some(line) {
      fail calls.invalid(
        "{line.name} is chosen but not added. Press Add, or clear the choice.",
        field: "chosen_id",
      )
    }

    // allow(unchecked-edit): This is the shift as it was when the list was drawn up.
    await Server.attendance.save(Seen.of(@opened), credits)
    await on.close()
  }

  // allow(unchecked-edit): The server refuses a list that's out of date.
  <form data-never-store="" on.submit={await save(form)}>
    if sheet.shift != @opened {
      <p class="alert warning">
        "Someone has changed this shift, so this list is out of date. "
        <button type="button" class="link" on.click={on.restart()}>"Start again"</button>
      </p>
    }
    if @rows.is_empty() {
      <p class="muted">"Nobody signed up. Add any family that came."</p>
    }
    for i, row in @rows {
      <div class="attendee">
        <label>
          <input type="checkbox" aria-label={row.name} checked={edit @rows[i].is_ticked}/>
          <span class="with-badges">
            {row.name}
            if @logged.has(row.id) { " " <span class="badge warning">"Already logged"</span> }
            if @credited.has(row.id) { " " <span class="badge warning">"Already credited"</span> }
          </span>
        </label>
        <input
          type="hidden"
          name="credits[{i}].family_id"
          value={row.id}
          disabled={not row.is_ticked}
        />
        <input
          name="credits[{i}].hours"
          aria-label="Hours for {row.name}"
          inputmode="decimal"
          autocomplete="off"
          value={figure(row.hours)}
          disabled={not row.is_ticked}
          required
        />
        <span class="muted">"hours"</span>
      </div>
    }
    if @rows.any(row => @logged.has(row.id)) {
      <p class="muted">"A family that has already logged this day and job may be counted twice."</p>
    }
    if @rows.any(row => @credited.has(row.id)) {
      <p class="muted">
        "If another shift has already credited a family for this day and job, check that it worked both."
      </p>
    }
    <FamilyChooser
      label="Add a family"
      button="Add"
      choices={sheet.families.filter(line => not @rows.any(row => row.id == line.id))}
      on.choose={@rows.push(new_row(value))}
    />
    <FormButtons submit="Save attendance" on.cancel={on.close()}/>
  </form>
}
