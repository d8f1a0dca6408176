import icons { Icon }
import widgets/dialog
import widgets/shortcuts
import widgets/toasts
import widgets/tooltips
import ./ui/commands
import ./ui/sources { Sources }
import ./ui/summary { Summary }
import ./ui/workspace { Workspace }

view Page() {
  var keys = shortcuts.Listener()

  <div
    class="app"
    on.paste={sources.take_paste(event)}
    on.keydown={if @keys.press(event, commands.all) is some(action) { commands.run(action) }}
  >
    <header class="top">
      <h1><Icon name={icons.chart_no_axes_gantt}/>"Page Load Waterfall"</h1>
      <p>"See why each download waited, then strike one out to preview the load without it."</p>
      <Sources/>
    </header>
    <Summary/>
    <Workspace/>
    <tooltips.Tooltips/>
    <toasts.ToastList/>
    <dialog.ConfirmDialog/>
  </div>
}
