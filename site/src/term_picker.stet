// A menu that shows the same screen for another term.
import icons { Icon }
import widgets/menus
import /src/terms { ListedTerm }

pub view TermPicker(shown: ListedTerm, on.pick: Text) {
  live listed = Server.terms.list()

  <menus.Menu aria-label="Term: {shown.plan.name}">
    view label() {
      <Icon name={if shown.is_closed { icons.lock } else { icons.calendar }}/>
      "{shown.plan.name}"
      <Icon name={icons.chevron_down}/>
    }
    for term in @listed else [] {
      <menus.RadioItem checked={term.id == shown.id} on.click={on.pick(term.id)}>
        {term.plan.name}
      </menus.RadioItem>
    }
  </menus.Menu>
}
