import widgets/dialog
import widgets/shortcuts
import widgets/toasts
import widgets/tooltips
import ./commands
import ./map/map { SiteMap }
import ./map/tools { ToolRail }
import ./panels/sidebar { Sidebar }
import ./panels/top_bar { TopBar }

view Page() {
  var listener = shortcuts.Listener()

  <div
    class="app"
    on.keydown={
      if @listener.press(event, commands.available()) is some(order) { commands.run(order) }
    }
  >
    <TopBar/>
    <main>
      <ToolRail/>
      <SiteMap/>
      <Sidebar/>
    </main>
    <dialog.ConfirmDialog/>
    <toasts.ToastList/>
    <tooltips.Tooltips/>
  </div>
}
