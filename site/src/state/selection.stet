// The area that's selected, and the motif that's waiting to be stamped.
import ../rules/grid { Area }
import ../rules/lettering
import ../rules/motifs { Motif }
import ./tools
import ./work

pub var area: Area? = none
var copied: Motif? = none

pub live held: Motif? = match tools.tool {
  :letters => tools.stitch.map(stitch => lettering.set_text(tools.words, stitch))
  :select => @copied
  else => none
}

pub fn select(chosen: Area) { @area = chosen }

pub fn copy_area() { @copied = Motif.copied(work.chart, @area.take() else return) }

pub fn cut_area() {
  @copied = Motif.copied(work.chart, @area else return)
  clear_area()
}

pub fn clear_area() {
  cleared = @area.take() else return
  work.change(design => {
    for square in cleared.squares() { design.chart.put(square, none) }
    links = design.chart.backstitching.within(cleared).map(it => it.link)
    design.chart.unpick_backstitch(links)
  })
}

pub fn flip() { @copied = @copied?.flipped() }

pub fn drop() {
  @area = none
  @copied = none
}
