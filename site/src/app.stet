import icons { Icon }
import ./map/drawing { Drawing }
import ./panels/season { Jobs, SeasonTotal }
import ./state/document

view Page() {
  <div class="app">
    <header class="top-bar">
      <h1><Icon name={icons.tractor}/>"Mower Reach Planner"</h1>
    </header>
    <main>
      <svg
        viewBox="0 0 {document.plan.width * 12} {document.plan.depth * 12}"
        font-size="32"
        role="img"
        aria-label="Site plan"
      >
        <Drawing plan={document.plan} estimate={document.estimate}/>
      </svg>
      <aside>
        <SeasonTotal labor={document.estimate.labor}/>
        <Jobs estimate={document.estimate} mowers={document.plan.mowers}/>
      </aside>
    </main>
  </div>
}
