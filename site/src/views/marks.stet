// The pieces of a printed chart that the cover draws too.
import ../paint/paths { SymbolSize, unit }
import ../rules/chart { Placed }
import ../rules/grid { Area }
import ../rules/symbols { Symbol }

// Some crosses of one color. Either all of them have a backstitch across them, or none has.
pub view Marks(symbol: Symbol, stitches: [Placed], is_crossed: Bool) {
  for size in SymbolSize.all {
    <path
      class="symbol {size.name}"
      class.solid={symbol.is_solid}
      transform="scale({size.scale()})"
      d={paths.symbols(stitches, symbol, size, is_crossed)}
    />
  }
  <path class="symbol solid corners" d={paths.corner_marks(stitches, is_crossed)}/>
}

pub view Box(area: Area, ...rect) {
  <rect
    x={area.columns.start * unit}
    y={area.rows.start * unit}
    width={area.columns.size() * unit}
    height={area.rows.size() * unit}
    ...
  />
}
