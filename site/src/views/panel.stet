import widgets/tabs
import ../state/stage { Section }
import ./hand_panel { HandPanel }
import ./home_panel { HomePanel }
import ./search_panel { SearchPanel }
import ./sofa_panel { SofaPanel }

// While a tab has the focus, the arrow keys change tabs and don't steer. A tab takes the focus
// when it's clicked, so this waits until that has happened.
fn free_the_arrow_keys() {
  _ = await Window.next_frame()
  if stage.section == :by_hand { Window.focus("strip") }
}

pub view Panel() {
  <div class="panel">
    <tabs.Tabs
      id="sections"
      aria-label="Sections"
      items={Section.all}
      selected={stage.section}
      on.select={stage.open(value)}
      on.pointerup={await free_the_arrow_keys()}
    >
      view label(section) { {section.label} }
    </tabs.Tabs>
    <tabs.Panel id="sections" key={stage.section.name}>
      match stage.section {
        :home => <HomePanel/>
        :sofa => <SofaPanel/>
        :search => <SearchPanel/>
        :by_hand => <HandPanel/>
      }
    </tabs.Panel>
  </div>
}
