// The buttons for the tools, the kinds of stitch and the mirrors.
import icons { Icon }
import ../rules/chart { Kind }
import ../rules/strokes { Mirror }
import ../state/tools { Tool }
import ./tool_options { ToolOptions }

pub view Toolbox() {
  <section class="panel" aria-label="Tools">
    <div class="buttons">
      for tool in Tool.all.filter(it => not it.is_for_backstitch()) { <ToolChoice tool={tool}/> }
    </div>
    <div class="buttons wide">
      for tool in Tool.all.filter(it => it.is_for_backstitch()) { <ToolChoice tool={tool}/> }
    </div>
    <div class="buttons">
      for kind in Kind.all {
        <Choice
          title={kind.title}
          shortcut="{Int(kind) + 1}"
          is_on={tools.kind == kind}
          on.click={tools.choose_kind(kind)}
        >
          <svg class="stitch" viewBox="0 0 20 20" aria-hidden="true">
            if kind != :falling { <path d="M4 16L16 4"/> }
            if kind != :rising { <path d="M4 4L16 16"/> }
          </svg>
        </Choice>
      }
      <MirrorChoices mirror={tools.mirror}/>
    </div>
    <ToolOptions/>
  </section>
}

view ToolChoice(tool: Tool) {
  <Choice
    title={tool.title}
    shortcut={tool.shortcut.upper_ascii()}
    is_on={tools.tool == tool}
    is_wide={tool.is_for_backstitch()}
    on.click={tools.choose_tool(tool)}
  >
    <ToolIcon tool={tool}/>
  </Choice>
}

view MirrorChoices(mirror: Mirror) {
  <Choice
    title="Mirror left and right"
    is_on={mirror.is_left_right}
    on.click={tools.set_mirror(Mirror { ..mirror, is_left_right: not mirror.is_left_right })}
  >
    <Icon name={icons.flip_vertical_2}/>
  </Choice>
  <Choice
    title="Mirror top and bottom"
    is_on={mirror.is_top_bottom}
    on.click={tools.set_mirror(Mirror { ..mirror, is_top_bottom: not mirror.is_top_bottom })}
  >
    <Icon name={icons.flip_horizontal_2}/>
  </Choice>
}

view Choice(
  title: Str,
  shortcut: Text? = none,
  is_on: Bool,
  is_wide: Bool = false,
  on.click,
  children: view(),
) {
  <button
    class="ghost icon"
    aria-label={title}
    aria-pressed={is_on}
    data-tip={title}
    data-tip-keys={shortcut}
    on.click={on.click()}
  >
    children()
    {if is_wide { title } else { title.cut(' ').0 }}
  </button>
}

view ToolIcon(tool: Tool) {
  icon = match tool {
    :brush => icons.pencil
    :eraser => icons.eraser
    :fill => icons.paint_bucket
    :picker => icons.pipette
    :hand => icons.hand
    :line => icons.minus
    :box => icons.square
    :oval => icons.circle
    :letters => icons.case_sensitive
    :select => icons.square_dashed
    :backstitch => icons.waypoints
    :backstitch_eraser => icons.scissors
  }

  <Icon name={icon}/>
}
