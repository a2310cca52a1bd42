import ../paint/sprites { ink_on }
import ../rules/chart { KeyEntry }

// A color's symbol, on a patch of that color.
pub view Swatch(entry: KeyEntry) {
  color = entry.floss.color()

  <svg class="swatch" viewBox="-6 -6 12 12" aria-hidden="true" style.color="{ink_on(color)}">
    <rect x="-6" y="-6" width="12" height="12" fill="{color}"/>
    <path class="symbol" class.solid={entry.symbol.is_solid} d={entry.symbol.outline}/>
  </svg>
}
