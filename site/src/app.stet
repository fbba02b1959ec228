import icons { Icon }
import ./map/map { SiteMap }
import ./panels/season { Jobs, SeasonTotal }
import ./state/document

view Page() {
  <div class="app">
    <header class="top-bar">
      <h1><Icon name={icons.tractor}/>"Mower Reach Planner"</h1>
    </header>
    <main>
      <SiteMap/>
      <aside>
        <SeasonTotal labor={document.estimate.labor}/>
        <Jobs estimate={document.estimate} mowers={document.plan.mowers}/>
      </aside>
    </main>
  </div>
}
