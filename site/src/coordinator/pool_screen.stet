// Who asked and who gave, and where each pooled hour goes.
import icons
import locale
import /share/units { Hours, figure, in_words }
import /src/overview { AskerLine, PoolOverview }
import ../layout { Shell }
import ../parts { Card, FamilyLink, Stat }
import ../term_picker { TermPicker }
import ./first_steps { FirstSteps }

view PoolScreen(edit term: Text? = none) at "/pool" in Shell {
  live found = await Server.overview.of_pool(@term)

  <title>"Pool"</title>
  if @found is some(shown) {
    <header>
      <hgroup><h1>"Pool"</h1><p>"Only coordinators can see this page."</p></hgroup>
      <TermPicker shown={shown.term} on.pick={@term = value}/>
    </header>
    <Totals shown={shown}/>
    <div class="columns pool">
      <Askers shown={shown}/>
      <Givers shown={shown}/>
    </div>
  } else {
    <FirstSteps/>
  }
}

view Totals(shown: PoolOverview) {
  live given = shown.givers.sum(giver => giver.given)
  live used = shown.askers.sum(asker => asker.gap - asker.remaining)

  <dl class="stats card">
    <Stat label="Hours given" value={figure(@given)}/>
    <Stat label="Handed out" value={figure(@used)}/>
    <Stat label="Left in the pool" value={figure(@given - @used)}/>
    <Stat label="Still needed" value={figure(shown.askers.sum(asker => asker.remaining))}/>
  </dl>
}

view Askers(shown: PoolOverview) {
  <Card title="Who asked" icon={icons.heart_handshake} class="wide help">
    <p class="muted">
      if shown.askers.is_empty() {
        "Nobody has asked for help this term."
      } else {
        "Each block is a pooled hour, numbered in the order that it goes out. It goes to the largest remaining gap, and a tie goes to whoever asked first."
      }
    </p>
    <ul class="askers">
      for asker in shown.askers { <AskerRow asker={asker} term_id={shown.term.id}/> }
    </ul>
  </Card>
}

view AskerRow(asker: AskerLine, term_id: Str) {
  <li>
    <div class="row">
      <FamilyLink id={asker.id} name={asker.name} term_id={term_id}/>
      <small>"asked {locale.moment_date(asker.asked_at, :month_and_day)}"</small>
      <span class="end sum">
        "{figure(asker.gap)} short − {figure(asker.gap - asker.remaining)} covered = "
        <strong>"{figure(asker.remaining)} remaining"</strong>
      </span>
    </div>
    <div class="blocks" aria-hidden="true">
      for hour in asker.received {
        <span class="pooled" style.width="{block_width(hour.hours)}rem">"{hour.number}"</span>
      }
      for i in 0..asker.remaining.to_int(:up) {
        <span style.width="{block_width(asker.remaining - Hours(i))}rem"></span>
      }
    </div>
    if not asker.note.is_blank() { <blockquote>{asker.note}</blockquote> }
  </li>
}

// Part of an hour is narrower, but still has room for its number.
fn block_width(hours: Hours) -> F64 { 0.75 + 1.25 * F64(min(hours, Hours(1))) }

view Givers(shown: PoolOverview) {
  <Card title="Who gave" icon={icons.gift} class="giving">
    if shown.givers.is_empty() { <p class="muted">"Nobody has given any hours yet."</p> }
    <ul class="list">
      for giver in shown.givers {
        <li>
          <div><FamilyLink id={giver.id} name={giver.name} term_id={shown.term.id}/></div>
          {in_words(giver.given)}
        </li>
      }
    </ul>
  </Card>
}
