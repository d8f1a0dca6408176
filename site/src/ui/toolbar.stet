// The controls above the chart.
import icons { Icon }
import widgets/menus
import widgets/shortcuts
import /site/src/viewport
import ./commands { Action }
import ./measuring { Readout }

pub view Toolbar() {
  <Readout/>
  <div class="zoom" role="group" aria-label="Zoom">
    <ActionButton action={:zoom_out} class="icon" disabled={not viewport.is_zoomed}>
      <Icon name={icons.zoom_out}/>
    </ActionButton>
    <ActionButton action={:zoom_in} class="icon"><Icon name={icons.zoom_in}/></ActionButton>
    <ActionButton action={:zoom_to_paint}/>
    <ActionButton action={:show_all} disabled={not viewport.is_zoomed}/>
    <Help/>
  </div>
}

view ActionButton(action: Action, children: view() = view() { {action.label} }, ...button) {
  <button class="small ghost" aria-label={action.label} on.click={commands.run(action)} ...>
    children()
  </button>
}

view Help() {
  <menus.Popover class="small ghost icon" aria-label="Help" popup_label="Help" popup_class="help">
    view label() { <Icon name={icons.keyboard}/> }
    <p>
      "To zoom, pinch, or hold Ctrl and turn the wheel. To move along, drag the ruler, drag with Shift held, or scroll sideways."
    </p>
    <shortcuts.Sheet commands={commands.all}/>
  </menus.Popover>
}
