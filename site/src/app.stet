import icons { Icon }
import widgets/toasts
import ./map/map { SiteMap }
import ./map/tools { ToolRail }
import ./panels/sidebar { Sidebar }

view Page() {
  <div class="app">
    <header class="top-bar">
      <h1><Icon name={icons.tractor}/>"Mower Reach Planner"</h1>
    </header>
    <main>
      <ToolRail/>
      <SiteMap/>
      <Sidebar/>
    </main>
    <toasts.ToastList/>
  </div>
}
