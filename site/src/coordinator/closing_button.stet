// The button that closes a term, or reopens it.
import calls
import locale
import widgets/dialog
import /share/units { in_words }
import /src/closing
import /src/overview { TermOverview }
import ../wording { dollars }

pub view ClosingButton(shown: TermOverview) {
  live decision = calls.deciding_on(shown)
  live name = shown.term.plan.name

  action close() {
    skip if running

    fees = dollars(shown.families.sum(family => family.standing.fee))
    var detail = "Nobody can then log hours, give or ask, and {fees} in fees becomes final."
    unanswered = shown.families
      .filter(family => family.sent_back > 0)
      .map(family => "{family.name} ({in_words(family.sent_back)})")
    if not unanswered.is_empty() {
      detail += " These families have hours sent back, which won't count: {locale.list(unanswered)}."
    }

    if await dialog.confirm("Close {@name}?", detail, accept: "Yes, close") {
      await Server.closing.close(@decision.seen)
    }
  }

  action reopen() {
    skip if running

    var detail = "A change to one family's hours may change other families' shares of the pool, and so their fees."
    kept = shown.families.filter(family => family.is_outdated).map(family => Text(family.name))
    if not kept.is_empty() {
      detail += " These families keep a requirement that their dates no longer give, as if it had been typed: {locale.list(kept)}."
    }

    if await dialog.confirm("Reopen {@name}?", detail, accept: "Yes, reopen") {
      await Server.closing.reopen(@decision.seen)
    }
  }

  if shown.term.is_closed {
    <button on.click={reopen()}>"Reopen term"</button>
  } else {
    <button on.click={close()}>"Close term"</button>
  }
}
