// All that's beside the map.
import widgets/tabs
import ../state/document
import ../state/session
import ./inspector { Inspector }
import ./mowers { Mowers, Stranded }
import ./obstacles { Obstacles }
import ./season { Jobs, SeasonTotal }
import ./settings { Settings }
import ./tracing { PictureTrouble, Tracing }

table Topic | label: Str {
  labor     | "Labor"
  costs     | "Costs"
  mowers    | "Mowers"
  picture   | "Picture"
  settings  | "Settings"
}

var topic = Topic.labor

pub view Sidebar() {
  <aside class="sidebar">
    <SeasonTotal labor={session.shown.labor}/>
    <Stranded/>
    <PictureTrouble/>
    if not session.selected.is_empty() { <Inspector items={session.selected}/> }
    <tabs.Tabs
      id="topics"
      aria-label="Details"
      items={Topic.all}
      selected={@topic}
      on.select={@topic = value}
    >
      view label(tab) { {tab.label} }
    </tabs.Tabs>
    <tabs.Panel id="topics" class="stack">
      match @topic {
        :labor => <Jobs estimate={session.shown} mowers={document.plan.mowers}/>
        :costs => <Obstacles/>
        :mowers => <Mowers/>
        :picture => <Tracing/>
        :settings => <Settings/>
      }
    </tabs.Panel>
  </aside>
}
