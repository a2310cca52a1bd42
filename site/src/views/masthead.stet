// The bar along the top.
import icons { Icon }
import widgets/tabs { Tabs }
import ../state/navigation { Screen }
import ../state/work
import ./files { FileButtons }

pub view Masthead() {
  <header>
    <h1>
      <svg viewBox="-1 -1 32 32" aria-hidden="true">
        <path d="M11 1l8 8m0-8l-8 8M1 11l8 8m0-8l-8 8M21 11l8 8m0-8l-8 8M11 21l8 8m0-8l-8 8"/>
        <path d="M11 11l8 8m0-8l-8 8" stroke="#ce9124"/>
      </svg>
      <span>"Cross Stitch Chart Maker"</span>
    </h1>
    <Tabs
      id="screens"
      class="tabs"
      aria-label="Steps"
      items={Screen.all}
      selected={navigation.screen}
      on.select={navigation.go_to(value)}
    >
      view label(screen) { {screen.title} }
    </Tabs>
    <div class="actions">
      <button
        class="ghost icon"
        aria-label="Undo"
        data-tip="Undo"
        disabled={not work.can_undo}
        on.click={work.undo()}
      >
        <Icon name={icons.undo_2}/>
      </button>
      <button
        class="ghost icon"
        aria-label="Redo"
        data-tip="Redo"
        disabled={not work.can_redo}
        on.click={work.redo()}
      >
        <Icon name={icons.redo_2}/>
      </button>
      <FileButtons/>
    </div>
  </header>
}
