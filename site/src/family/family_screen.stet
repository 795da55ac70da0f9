// One family's term. Parents see their own, and a coordinator can see any.
import icons { Icon }
import locale
import router
import /share/units { in_words }
import /src/account
import /src/requirements
import /src/sign_ups { FamilyShifts }
import /src/statements { FamilyTerm, Statement }
import /src/terms { ListedTerm }
import ../layout { Shell }
import ../parts { Empty }
import ../term_picker { TermPicker }
import ../wording { term_days }
import ./entry_table { EntryTable }
import ./giving_card { GivingCard }
import ./help_card { HelpCard }
import ./requirement_form { RequirementDialog }
import ./shifts_card { ShiftsCard }
import ./standing_card { BalanceNotice, ReducedNote, SentBackNotice, StandingCard }
import ./work_forms { LogDialog }

view OwnFamilyScreen(edit term: Text? = none) at "/" in Shell {
  live found = await Server.statements.of_family(none, @term)
  live offered = await Server.sign_ups.of_family(none, @term)
  live me = await Server.account.me()

  task leave_for_overview {
    run while @me.is_coordinator and not @me.has_family

    router.replace("/families")
  }

  if @found is some(family) {
    <FamilyView family={family} offered={@offered} on.pick={@term = value}/>
  } else if not @me.is_coordinator {
    <h1>"Welcome"</h1>
    <Empty icon={icons.house}>
      <p>"You aren't in a family yet. Ask the coordinator to add you to yours."</p>
    </Empty>
  }
}

view AnyFamilyScreen(id: Text, edit term: Text? = none) at "/families/{id}" in Shell {
  live found = await Server.statements.of_family(id, @term)
  live offered = await Server.sign_ups.of_family(id, @term)

  if @found is some(family) {
    <FamilyView family={family} offered={@offered} on.pick={@term = value}/>
  }
}

view FamilyView(family: FamilyTerm, offered: FamilyShifts?, on.pick: Text) {
  <title>"{family.name} family"</title>
  if family.term is some(term) {
    <FamilyHeader family={family} term={term} on.pick={on.pick(value)}/>
    for balance in family.balances { <BalanceNotice balance={balance}/> }
    for sent_back in family.sent_back { <SentBackNotice sent_back={sent_back}/> }
    if family.statement is some(statement) {
      <StandingCard
        standing={statement.standing}
        term={term}
        is_before_help={statement.is_share_hidden and statement.request is not none}
      >
        if statement.is_reduced_by_dates { <ReducedNote plan={term.plan} part={family.part}/> }
      </StandingCard>
      if offered is some(found) and not (term.is_closed and found.shifts.is_empty()) {
        <ShiftsCard key={ledger_key(family, term)} offered={found}/>
      }
      <div class="family-columns">
        <PoolCards
          key={ledger_key(family, term)}
          family={family}
          term={term}
          statement={statement}
        />
        <EntryTable logged={statement.entries} term={term} family={family}/>
      </div>
    } else {
      <NotInTerm family={family} term={term}/>
    }
  } else {
    <h1>"{family.name} family"</h1>
    <Empty icon={icons.calendar}><p>"The coordinator hasn't set up a term yet."</p></Empty>
  }
}

// The next term can begin while the screen is open, or the parent be moved. A view that has a
// dialog takes this as its key, so that the dialog closes, and isn't sent for the wrong one.
fn ledger_key(family: FamilyTerm, term: ListedTerm) -> Text { "{term.id} {family.family_id}" }

view FamilyHeader(family: FamilyTerm, term: ListedTerm, on.pick: Text) {
  <header>
    <hgroup>
      <h1>"{family.name} family"</h1>
      <p>
        if not family.parents.is_empty() { "{locale.list(family.parents)} · " }
        {term_days(term.plan)}
      </p>
    </hgroup>
    <TermPicker shown={term} on.pick={on.pick(value)}/>
    <HeaderButtons key={ledger_key(family, term)} family={family} term={term}/>
  </header>
}

view HeaderButtons(family: FamilyTerm, term: ListedTerm) {
  live can_change = family.statement is not none and not term.is_closed
  var is_logging = false
  var is_adjusting = false

  if family.may_manage and @can_change {
    <button on.click={@is_adjusting = true}>"Change requirement"</button>
  }
  if family.is_own and @can_change {
    <button class="primary" on.click={@is_logging = true}>
      <Icon name={icons.plus}/>"Log hours"
    </button>
  }
  if @is_adjusting and family.statement is some(statement) {
    <RequirementDialog
      family_id={family.family_id}
      term={term}
      required={statement.standing.required}
      part={family.part}
      on.close={@is_adjusting = false}
    />
  }
  if @is_logging { <LogDialog term={term} on.close={@is_logging = false}/> }
}

view PoolCards(family: FamilyTerm, term: ListedTerm, statement: Statement) {
  live is_short = statement.standing.approved < statement.standing.required

  <aside class="stack">
    if not @is_short {
      <GivingCard family={family} term={term} statement={statement}/>
    }
    if @is_short or statement.request is not none {
      <HelpCard family={family} term={term} statement={statement}/>
    }
    <p class="muted">"{in_words(statement.pool_total)} given to the pool this term"</p>
  </aside>
}

view NotInTerm(family: FamilyTerm, term: ListedTerm) {
  <Empty icon={icons.calendar}>
    <p>"This family isn't in {term.plan.name}."</p>
    if family.may_manage and not term.is_closed {
      <button on.click={await Server.requirements.add_to_term(term.id, family.family_id)}>
        "Add it to {term.plan.name}"
      </button>
    }
  </Empty>
}
