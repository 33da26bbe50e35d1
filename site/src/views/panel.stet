import widgets/tabs
import ../state/stage { Section }
import ./hand_panel { HandPanel }
import ./home_panel { HomePanel }
import ./search_panel { SearchPanel }
import ./sofa_panel { SofaPanel }

pub view Panel() {
  <div class="panel">
    <tabs.Tabs
      id="sections"
      aria-label="Sections"
      items={Section.all}
      selected={stage.section}
      on.select={stage.open(value)}
    >
      view label(section) { {section.label} }
    </tabs.Tabs>
    <tabs.Panel id="sections" key={stage.section.name}>
      match stage.section {
        :home => <HomePanel/>
        :sofa => <SofaPanel/>
        :search => <SearchPanel/>
        :by_hand => <HandPanel/>
      }
    </tabs.Panel>
  </div>
}
