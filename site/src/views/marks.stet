// The pieces of a printed chart that the cover draws too.
import ../paint/paths { half_symbol_scale, unit }
import ../rules/chart { Placed }
import ../rules/grid { Area }
import ../rules/symbols { Symbol }

// Some crosses of one color. Either all of them have a backstitch across them, or none has.
pub view Marks(symbol: Symbol, stitches: [Placed], is_crossed: Bool) {
  if not is_crossed {
    <path
      class="symbol full"
      class.solid={symbol.is_solid}
      d={paths.full_symbols(stitches, symbol)}
    />
  }
  <path
    class="symbol half"
    class.solid={symbol.is_solid}
    transform="scale({half_symbol_scale})"
    d={paths.half_symbols(stitches, symbol, is_crossed)}
  />
  <path class="symbol solid corners" d={paths.corner_marks(stitches, is_crossed)}/>
}

pub view Box(area: Area, ...rect) {
  <rect
    x={area.columns.start * unit}
    y={area.rows.start * unit}
    width={area.columns.size() * unit}
    height={area.rows.size() * unit}
    ...
  />
}
