// The tabs around the screens where a coordinator sets up the school.
import router
import widgets/tabs
import ../layout { Shell }

table Section | label: Str {
  families    | "Families"
  people      | "People"
  terms       | "Terms"
}

pub view SetupLayout(children: view()) in Shell {
  live selected = Section.from_name(router.segments().get(1) else "") else Section.families

  <title>{@selected.label}</title>
  <h1>"Setup"</h1>
  <tabs.Tabs
    id="setup"
    aria-label="Setup"
    items={Section.all}
    selected={@selected}
    on.select={router.push("/setup/{value.name}")}
  >
    view label(section) { {section.label} }
  </tabs.Tabs>
  <tabs.Panel id="setup" class="stack">children()</tabs.Panel>
}
