// Every family's hours and fee for a term.
import extra/data_table { DataTable, column }
import /share/units { Hours, figure }
import /src/overview { FamilyLine, TermOverview }
import ../layout { Shell }
import ../parts { FamilyLink, Stat }
import ../term_picker { TermPicker }
import ../wording { dollars, term_days }
import ./closing_button { ClosingButton }
import ./first_steps { FirstSteps }
import ./payment_cell { PaymentCell }

view OverviewScreen(edit term: Text? = none) at "/families" in Shell {
  live found = await Server.overview.of_term(@term)

  <title>"Overview"</title>
  if @found is some(shown) {
    <header>
      <hgroup><h1>"Overview"</h1><p>{term_days(shown.term.plan)}</p></hgroup>
      <TermPicker shown={shown.term} on.pick={@term = value}/>
      <ClosingButton key={shown.term.id} shown={shown}/>
    </header>
    <Totals shown={shown}/>
    <FamilyTable shown={shown}/>
  } else {
    <FirstSteps/>
  }
}

view Totals(shown: TermOverview) {
  live all = shown.families.map(family => family.standing)
  live due = @all.sum(it => max(it.fee - it.paid, 0))

  <dl class="stats card">
    <Stat label="Families with no fee" value="{@all.count(it => it.fee == 0)} of {@all.size}"/>
    <Stat label="Hours approved" value={figure(@all.sum(it => it.approved))}/>
    <Stat label="Covered by the pool" value={figure(@all.sum(it => it.covered))}/>
    <Stat label="Hours remaining" value={figure(@all.sum(it => it.remaining))}/>
    <Stat
      label={if shown.term.is_closed { "Final fees" } else { "Fees as things stand" }}
      value={dollars(@all.sum(it => it.fee))}
      note={if shown.term.is_closed { "{dollars(@due)} still due" } else { "" }}
    />
  </dl>
}

fn columns_for(shown: TermOverview) -> List<data_table.Column> {
  var columns: List<data_table.Column> = [
    column("name", "Family", cell_class: "card-top"),
    column("standing.required", "Required", cell_class: "wide-only"),
    column("standing.approved", "Approved", cell_class: "wide-only"),
    column("standing.given", "Given", cell_class: "wide-only"),
    column("standing.covered", "From pool", cell_class: "wide-only"),
    column("standing.remaining", "Remaining"),
    column("standing.fee", "Fee"),
  ]

  if shown.families.any(family => family.signed_up > 0) {
    columns.push(column("signed_up", "Signed up for"))
  }

  if shown.term.is_closed { columns.push(column("payment", "Payment", has_data: false)) }
  columns
}

view FamilyTable(shown: TermOverview) {
  live columns = columns_for(shown)
  live table = data_table.table(shown.families, family => family.id, @columns, default_sort: "name")

  <DataTable
    table={@table}
    label="Families"
    empty="No families are in this term. Add them under Setup."
  >
    view buttons() {
      if shown.term.is_closed {
        <a class="button" href="/fees/{shown.term.id}" rel="external">"Download fees"</a>
      }
    }
    view cell(family, field) {
      standing = family.standing
      match field {
        "name" => <NameCell family={family} term_id={shown.term.id}/>
        "standing.required" => "{figure(standing.required)}"
        "standing.approved" => "{figure(standing.approved)}"
        "standing.given" => "{unless_zero(standing.given)}"
        "standing.covered" => "{unless_zero(standing.covered)}"
        "standing.remaining" => "{unless_zero(standing.remaining)}"
        "signed_up" => "{unless_zero(family.signed_up)}"
        "payment" => <PaymentCell key={shown.term.id} family={family} term_id={shown.term.id}/>
        else => if standing.fee > 0 { <strong>{dollars(standing.fee)}</strong> } else { "–" }
      }
    }
  </DataTable>
}

view NameCell(family: FamilyLine, term_id: Str) {
  <span class="with-badges">
    <FamilyLink id={family.id} name={family.name} term_id={term_id}/>
    if family.has_asked { " " <span class="badge pooled">"Asked"</span> }
  </span>
}

fn unless_zero(hours: Hours) -> Text {
  if hours == 0 { "–" } else { figure(hours) }
}
