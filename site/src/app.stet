import icons { Icon }
import ./map/map { SiteMap }
import ./map/tools { ToolRail }
import ./panels/inspector { Inspector }
import ./panels/season { Jobs, SeasonTotal }
import ./state/document
import ./state/session

view Page() {
  <div class="app">
    <header class="top-bar">
      <h1><Icon name={icons.tractor}/>"Mower Reach Planner"</h1>
    </header>
    <main>
      <ToolRail/>
      <SiteMap/>
      <aside>
        <SeasonTotal labor={session.shown.labor}/>
        if not session.selected.is_empty() { <Inspector items={session.selected}/> }
        <Jobs estimate={session.shown} mowers={document.plan.mowers}/>
      </aside>
    </main>
  </div>
}
