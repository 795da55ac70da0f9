// What families have paid. The app only keeps the record, and takes no money.
import calls { Edit }
import csv
import error
import server/backend { Staff }
import server/http
import server/sheets
import ./access
import ./ledger { Ledger, Paid }
import ./overview
import ./state { State, database }
import ./terms

export mutation record(
  staff: Staff,
  edit db: State,
  term_id: Text,
  family_id: Text,
  change: Edit<Paid>,
) -> Paid {
  saved = access.ledger_of(db, access.coordinator(db, staff), term_id, family_id)
  if not terms.with_id(db, term_id).is_closed {
    fail calls.invalid("Fees aren't final until the term is closed.")
  }

  paid = change.over(saved.paid)
  db.put_ledger(term_id, family_id, Ledger { ..saved, paid })
  paid
}

// This is for passing to a treasurer. It has no hours, since they'd show whom the pool helped.
pub fn fee_sheet(staff: Staff, request: http.Request, term_id: Str) -> http.Response {
  database.read(request, db => {
    var sheet = csv.Writer.for_people(',', [:words, :words])
    sheet.write_row(["Term", "Family", "Fee", "Paid", "Due"])
    shown = overview.overview_of(db, access.coordinator(db, staff), term_id) catch refusal {
      fail if refusal.kind is :not_found { error.not_found() } else { error.forbidden() }
    }

    for family in shown.families {
      (fee, paid) = (family.standing.fee, family.standing.paid)
      sheet.write_row([shown.term.plan.name, family.name, "{fee}", "{paid}", "{fee - paid}"])
    }

    sheets.download("fees.csv", sheet)
  })
}
