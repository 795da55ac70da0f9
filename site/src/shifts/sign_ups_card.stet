// Who has signed up for a shift. A coordinator can change that for any family in the term.
import calls { Seen }
import icons
import /src/shifts { SheetLine, ShiftSheet }
import /src/sign_ups
import ../parts { Card, FamilyLink }
import ./family_chooser { FamilyChooser }
import ./places_picker { PlacesPicker }

pub view SignUpsCard(sheet: ShiftSheet) {
  live holders = sheet.families.filter(line => line.sign_up.places > 0)
  live free = sheet.shift.plan.places - sheet.shift.held
  live may_change = sheet.shift.stage is :planned and not sheet.term.is_closed

  <Card title="Signed up" icon={icons.users} class="shifts sign-ups">
    <p class="muted">
      "{sheet.shift.held} of {sheet.shift.plan.places.with_noun("place", "places")} held"
    </p>
    <ul class="list">
      for line in @holders {
        <li>
          <div><FamilyLink id={line.id} name={line.name} term_id={sheet.term.id}/></div>
          if @may_change {
            <PlacesPicker sign_up={line.sign_up} free={@free} about={line.name}/>
          } else {
            {line.sign_up.places.with_noun("place", "places")}
          }
        </li>
      }
    </ul>
    if @may_change and @free > 0 {
      <FamilyChooser
        label="Sign up a family"
        button="Give it a place"
        choices={sheet.families.filter(line => line.sign_up.places == 0)}
        on.choose={await give_place(value)}
      />
    }
  </Card>
}

fn give_place(line: SheetLine) {
  // allow(unchecked-edit): The family had no places when it was chosen, and the server checks that.
  await Server.sign_ups.set(Seen.of(line.sign_up), 1)
}
