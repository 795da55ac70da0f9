// A family's remaining hours and fee, and the sum that leads to them.
import /share/units { figure, in_words }
import /src/rows { TermPlan }
import /src/statements { Balance, PartOfTerm, SentBack, Standing }
import /src/terms { ListedTerm }
import ../parts { Stat }
import ../wording { dollars }
import ./hours_bar { HoursBar }

pub view StandingCard(
  standing: Standing,
  term: ListedTerm,
  is_before_help: Bool,
  children: view(),
) {
  <div class="card stack standing">
    <h2>{headline(standing, term.is_closed)}</h2>
    <HoursBar standing={standing}/>
    <dl class="stats">
      <Stat label="Required" value={figure(standing.required)}/>
      <Stat
        label="Approved"
        value={figure(standing.approved)}
        note={if standing.waiting > 0 { "{figure(standing.waiting)} more waiting" } else { "" }}
      />
      if standing.covered > 0 {
        <Stat label="From the pool" value={figure(standing.covered)}/>
      }
      <Stat label="Remaining" value={figure(standing.remaining)}/>
      <Stat
        label={fee_label(term.is_closed, is_before_help)}
        value={dollars(standing.fee)}
        note="{dollars(term.plan.rate)} an hour"
      />
      if standing.paid > 0 { <Stat label="Paid" value={dollars(standing.paid)}/> }
    </dl>
    children()
  </div>
}

pub view ReducedNote(plan: TermPlan, part: PartOfTerm?) {
  <p class="muted reduced">
    "This family's dates reduced its requirement from {in_words(plan.required)}."
    if part is some(known) {
      " It's at the school for {known.days} of {plan.name}'s {known.term_days.with_noun("day", "days")}."
    }
  </p>
}

table fee_label(is_closed: Bool, is_before_help: Bool) -> Str {
  true  | _     => "Final fee"
  false | true  => "Fee before any help"
  false | false => "Fee as things stand"
}

fn headline(standing: Standing, is_closed: Bool) -> Text {
  if standing.remaining > 0 {
    return in_words(standing.remaining) + (if is_closed { " missed" } else { " to go" })
  }

  if standing.covered > 0 { "The pool covers the rest" } else { "All hours done" }
}

pub view BalanceNotice(balance: Balance) {
  if balance.due > 0 {
    <p class="alert warning">"{dollars(balance.due)} is due for {balance.term_name}."</p>
  } else {
    <p class="alert">
      "The school owes a refund of {dollars(-balance.due)} for {balance.term_name}."
    </p>
  }
}

pub view SentBackNotice(sent_back: SentBack) {
  <p class="alert warning">
    "{sent_back.term_name} has {in_words(sent_back.hours)} sent back. "
    <a href="?term={sent_back.term_id}">"Go to {sent_back.term_name}"</a>
  </p>
}
