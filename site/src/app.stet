import site
import widgets/dialog { ConfirmDialog }
import widgets/tabs
import widgets/toasts { ToastList }
import widgets/tooltips { Tooltips }
import ./state/commands
import ./state/double_clicks
import ./state/navigation
import ./state/work
import ./views/booklet { Booklet }
import ./views/color_key { ColorKey }
import ./views/fabric_panel { FabricPanel }
import ./views/masthead { Masthead }
import ./views/shopping { Shopping }
import ./views/specks_panel { SpecksPanel }
import ./views/stage { Stage }
import ./views/thread_panel { ThreadPanel }
import ./views/toolbox { Toolbox }

const config = site.Config { base: "./" }

view Page() {
  <div class="app" on.keydown={commands.press(event)} on.mount={double_clicks.stop_strays()}>
    <Masthead/>
    <StorageWarning/>
    <main>
      <tabs.Panel id="screens" class="screen" key={navigation.screen}>
        match navigation.screen {
          :design => <Designer/>
          :shopping => <Shopping/>
          :print => <Booklet/>
        }
      </tabs.Panel>
    </main>
    <ConfirmDialog/>
    <Tooltips/>
    <ToastList/>
  </div>
}

view StorageWarning() {
  if not work.is_in_browser and not work.is_example {
    <p class="alert warning" role="alert">
      "This design is no longer saved in this browser. To keep it, make a change or save it as a file."
    </p>
  } else if work.is_unreadable {
    <p class="alert warning">
      "The design saved in this browser couldn't be read, so this is the example."
    </p>
  }
}

view Designer() {
  <div class="designer">
    <div class="supplies"><Toolbox/><ColorKey/></div>
    <Stage/>
    <div class="planning"><FabricPanel/><ThreadPanel/><SpecksPanel/></div>
  </div>
}
