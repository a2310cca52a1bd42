import site
import widgets/toasts { ToastList }
import widgets/tooltips { Tooltips }
import ./state/commands
import ./views/color_key { ColorKey }
import ./views/fabric_panel { FabricPanel }
import ./views/masthead { Masthead }
import ./views/stage { Stage }
import ./views/thread_panel { ThreadPanel }
import ./views/toolbox { Toolbox }

const config = site.Config { base: "./" }

view Page() {
  <div class="app" on.keydown={commands.press(event)}>
    <Masthead/>
    <main><Designer/></main>
    <Tooltips/>
    <ToastList/>
  </div>
}

view Designer() {
  <div class="designer">
    <div class="supplies"><Toolbox/><ColorKey/></div>
    <Stage/>
    <div class="planning"><FabricPanel/><ThreadPanel/></div>
  </div>
}
