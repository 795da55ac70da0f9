// Small views that several screens use.
import editing { Draft }
import icons { Icon }
import widgets/dialog
import /share/jobs { Job }
import /src/rows { Work }

// An input and its label. If what's typed is refused, Stet puts the reason after the label, inside
// the div.
pub view Field(label: Str, ...input) {<div><label>{label} <input .../></label></div>}

pub view JobField(edit job: Draft<Job>) {
  <label>
    "Kind of work"
    <select value={edit @job}>
      for choice in Job.all { <option value={choice.name}>{choice.label}</option> }
    </select>
  </label>
}

pub view FormDialog(title: Str, on.close, children: view()) {
  <dialog.Dialog aria-label={title} on.close={on.close()}>
    <h2>{title}</h2>
    children()
  </dialog.Dialog>
}

pub view FormButtons(submit: Str, on.cancel) {
  <footer>
    <button type="button" on.click={on.cancel()}>"Cancel"</button>
    <button class="primary">{submit}</button>
  </footer>
}

pub view Empty(icon: icons.Drawing, children: view()) {
  <div class="empty"><Icon name={icon}/> children()</div>
}

// One figure in a `<dl class="stats">`.
pub view Stat(label: Str, value: Str, note: Str = "") {
  <div>
    <dt>{label}</dt>
    <dd class="figure">{value}</dd>
    if not note.is_empty() { <dd>{note}</dd> }
  </div>
}

// Leads a coordinator to a family's page for that term.
pub view FamilyLink(id: Str, name: Str, term_id: Str) {
  <a href="/families/{id}?term={term_id}">{name}</a>
}

pub view WorkCell(work: Work) {
  <div class="two-lines">
    <strong>{work.job.label}</strong>
    if not work.note.is_blank() { <small>{work.note}</small> }
  </div>
}

pub view Card(title: Str, icon: icons.Drawing, children: view(), ...div) {
  <div class="card stack" ...>
    <h2 class="with-icon"><Icon name={icon}/>{title}</h2>
    children()
  </div>
}
