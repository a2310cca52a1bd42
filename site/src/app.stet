import site
import widgets/tooltips { Tooltips }
import ./state/commands
import ./views/masthead { Masthead }
import ./views/stage { Stage }
import ./views/toolbox { Toolbox }

const config = site.Config { base: "./" }

view Page() {
  <div class="app" on.keydown={commands.press(event)}>
    <Masthead/>
    <main><Designer/></main>
    <Tooltips/>
  </div>
}

view Designer() {
  <div class="designer">
    <div class="supplies"><Toolbox/></div>
    <Stage/>
  </div>
}
