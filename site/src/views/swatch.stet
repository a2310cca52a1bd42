import colors { Color }
import ../paint/lines { sample_of }
import ../paint/paths { unit }
import ../paint/sprites { ink_on }
import ../rules/chart { KeyEntry }
import ../rules/line_styles { LineStyle }
import ../rules/symbols { Symbol }
import ../rules/tints { paper, tint_of }
import ../state/work

// A color's symbol as the editor draws it, on a patch of that color.
pub view Swatch(entry: KeyEntry) {
  <Patch symbol={entry.symbol} color={entry.floss.color()}/>
}

// A color's symbol as the chart prints it. In white on a dark floss, a dot would pass for a ring.
pub view PrintedSwatch(entry: KeyEntry) {
  behind = if work.design.layout.is_in_color { tint_of(entry.floss) } else { paper }

  <Patch symbol={entry.symbol} color={behind.color()}/>
}

// Two backstitches in a row, as the chart prints them.
pub view LineSwatch(style: LineStyle) {
  <svg
    class="line-swatch"
    viewBox="-1 -2.5 {2 * unit + 2} 5"
    role="img"
    aria-label="{style.title} line"
  >
    <path class="line" stroke-width={style.weight} d={sample_of(style)}/>
  </svg>
}

view Patch(symbol: Symbol, color: Color) {
  <svg class="swatch" viewBox="-6 -6 12 12" aria-hidden="true" style.color="{ink_on(color)}">
    <rect x="-6" y="-6" width="12" height="12" fill="{color}"/>
    <path class="symbol" class.solid={symbol.is_solid} d={symbol.outline}/>
  </svg>
}
