// Adds one of a term's families to a list. In a form, `chosen_id` is any family that has been
// chosen and not yet added.
import /src/shifts { SheetLine }

pub view FamilyChooser(label: Str, button: Str, choices: List<SheetLine>, on.choose: SheetLine) {
  var chosen_id = ""
  live chosen = choices.first_where(line => line.id == @chosen_id)

  action choose() {
    skip if running

    line = @chosen else return
    @chosen_id = ""
    await on.choose(line)
  }

  if not choices.is_empty() {
    <div class="row chooser">
      <select aria-label={label} name="chosen_id" value={edit @chosen_id}>
        <option value="">"{label}…"</option>
        for line in choices { <option value={line.id}>{line.name}</option> }
      </select>
      <button type="button" disabled={@chosen is none} on.click={choose()}>{button}</button>
    </div>
  }
}
