// The chart and the inspector, side by side where there's room.
import extra/panes { Pane, Panes }
import widgets/tabs
import /site/src/study
import ./chart { Chart, Legend }
import ./details { Details }
import ./numbers { Numbers }
import ./overview { Overview }
import ./toolbar { Toolbar }

// styles/narrow.css takes over below the same width.
const wide_screen = "(width >= 960px)"

const layout = [
  Pane { label: "Waterfall", least: 600 },
  Pane { label: "Explanations", size: 340, least: 290, most: 600 },
]

table Display | label: Str {
  waterfall   | "Waterfall"
  numbers     | "Numbers"
}

pub view Workspace() {
  var is_wide = Window.matches_media(wide_screen)

  task follow_window {
    loop {
      await Window.wait_for(["resize"])
      @is_wide = Window.matches_media(wide_screen)
    }
  }

  <main>
    if @is_wide {
      <Panes panes={layout}>
        view pane(index) {
          if index == 0 { <Stage/> } else { <Inspector/> }
        }
      </Panes>
    } else {
      <Stage/>
      <Inspector/>
    }
  </main>
}

view Stage() {
  var display = Display.waterfall

  <section class="stage">
    <div class="toolbar">
      <tabs.Tabs
        id="display"
        aria-label="Show as"
        items={Display.all}
        selected={@display}
        on.select={@display = value}
      >
        view label(choice) { {choice.label} }
      </tabs.Tabs>
      if @display == :waterfall { <Toolbar/> }
    </div>
    <tabs.Panel id="display" class="display">
      match @display {
        :waterfall => { <Chart/><Legend/> }
        :numbers => <Numbers/>
      }
    </tabs.Panel>
  </section>
}

view Inspector() {
  <aside
    class="inspector"
    class.has-file={study.selected is not none}
    aria-label="Explanations"
    tabindex="-1"
  >
    if study.selected is some(id) { <Details id={id}/> } else { <Overview/> }
  </aside>
}
