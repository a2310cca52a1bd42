// A design's backstitches, and the line style of each color that has any.
import ./chart { Side, longest_side }
import ./floss { Floss }
import ./grid { Area, Square }
import ./line_styles { LineStyle }
import ./links { Link, diagonals_of }

pub data Backstitch { link: Link, floss: Floss }

pub fn Backstitch.moved(self, across: Int, down: Int) -> Backstitch {
  Backstitch { ..self, link: @link.moved(across, down) }
}

pub type Backstitching {
  pub readonly stitches: Map<Link, Floss> = Map(),     // Each backstitch, with its color.
  pub readonly styles: Map<Floss, LineStyle> = Map(),  // Each color that has any, with its style.
}
  // No two colors share a line style.
  claim are_distinct(@styles)
  // A color has a style just while it has some backstitch.
  claim every _, floss in @stitches { @styles.has(floss) }
  claim every floss, _ in @styles { is_used(@stitches, floss) }

spec fn are_distinct(styles: Map<Floss, LineStyle>) -> Bool {
  every one, style in styles {
    every other, other_style in styles { one == other or style != other_style }
  }
}

fn is_used(stitches: Map<Link, Floss>, floss: Floss) -> Bool {
  stitches.any((_, it) => it == floss)
}

pub fn Backstitching.new() -> Backstitching { Backstitching {} }

// The backstitches that are inside a box, or on its edge.
pub fn Backstitching.within(self, area: Area) -> List<Backstitch> {
  @stitches.filter_map((link, floss) => if link.is_within(area) {
    Backstitch { link, floss }
  } else {
    none
  })
}

pub fn Backstitching.lies_across(self, square: Square) -> Bool {
  diagonals_of(square).any(link => @stitches.has(link))
}

pub fn Backstitching.links_of(self, floss: Floss) -> List<Link> {
  claim result.size == @stitches.values().count(it => it == floss)
  claim (result.size > 0) == @styles.has(floss)
  claim every link in result { @stitches.has(link) }
  claim every link: Link { result.count_of(link) == Int(@stitches.get(link) == floss) }

  if not @styles.has(floss) { return [] }
  var found = List<Link>()
  for link, color in @stitches {
    if color == floss { found.push(link) }
  }

  found
}

// Whether each color that has backstitch both before and after a change has kept its style.
pub spec fn keeps_styles(before: Backstitching, after: Backstitching) -> Bool {
  every floss, style in before.styles {
    not after.styles.has(floss) or after.styles.get(floss) == style
  }
}

// Where several backstitches share a link, it has one of them. Every other link is as it was.
pub spec fn are_laid(
  backstitches: [Backstitch],
  before: Map<Link, Floss>,
  after: Map<Link, Floss>,
) -> Bool {
  every link: Link {
    if backstitches.any(it => it.link == link) {
      any it in backstitches { it.link == link and after.get(link) == it.floss }
    } else {
      after.get(link) == before.get(link)
    }
  }
}

// Returns false if that would leave more colors than there are styles.
pub fn Backstitching.lay(edit self, backstitches: [Backstitch]) -> Bool {
  claim if result {
    are_laid(backstitches, old @stitches, @stitches)
  } else {
    identical(self, old self)
  }

  claim keeps_styles(old self, self)
  claim result or any it in backstitches { not (old @styles).has(it.floss) }

  var stitches = @stitches
  for it in backstitches { stitches[it.link] = it.floss }

  // So the only colors that can lack a style are among those that the next loop goes through.
  prove are_laid(backstitches, @stitches, stitches)
  prove every link, floss in stitches {
    @styles.has(floss) or any it in backstitches { it.link == link and it.floss == floss }
  }

  // A color that has just been covered gives up its style first.
  var styles = @styles.filter((floss, _) => is_used(stitches, floss))
  for done, it in backstitches {
    invariant are_distinct(styles) and every floss, _ in styles { is_used(stitches, floss) }
    invariant every floss, style in @styles {
      not is_used(stitches, floss) or styles.get(floss) == style
    }

    invariant every earlier in backstitches[..done] {
      stitches.get(earlier.link) != earlier.floss or styles.has(earlier.floss)
    }

    if styles.has(it.floss) or stitches.get(it.link) != it.floss { continue }
    styles[it.floss] = free_style(styles) else return false
  }

  self = Backstitching { stitches, styles }
  true
}

fn free_style(styles: Map<Floss, LineStyle>) -> LineStyle? {
  LineStyle.all.first_where(style => not styles.any((_, taken) => taken == style))
}

// Gives the colors the styles that they were saved with. Returns false unless each has its own, and
// no other color has one.
pub fn Backstitching.restyle(edit self, styles: Map<Floss, LineStyle>) -> Bool {
  claim identical(@stitches, old @stitches) and (not result or @styles == styles)

  is_shared = styles.any((one, style) => styles.any((other, it) => other != one and it == style))
  if is_shared
      or styles.any((floss, _) => not @styles.has(floss))
      or @styles.any((floss, _) => not styles.has(floss)) {
    return false
  }

  @styles = styles
  true
}

pub fn Backstitching.unpick(edit self, links: [Link]) {
  claim every link: Link {
    @stitches.get(link) == if links.has(link) { none } else { (old @stitches).get(link) }
  }

  claim keeps_styles(old self, self)

  for link in links { @stitches.swap_remove(link) }
  @styles = @styles.filter((floss, _) => is_used(@stitches, floss))
}

// A color that has no style takes over that of the one that it replaces.
pub fn Backstitching.replace_color(edit self, from: Floss, to: Floss) {
  claim is_replaced(old self, self, from, to)

  if from == to { return }
  style = @styles.swap_remove(from) else return
  if not @styles.has(to) { @styles[to] = style }
  for _, edit floss in @stitches {
    if floss == from { floss = to }
  }
}

pub spec fn is_replaced(
  before: Backstitching,
  after: Backstitching,
  from: Floss,
  to: Floss,
) -> Bool {
  keeps_styles(before, after)
    and (before.styles.has(to) or after.styles.get(to) == before.styles.get(from))
    and every link: Link {
      after.stitches.get(link)
        == if before.stitches.get(link) == from { some(to) } else { before.stitches.get(link) }
    }
}

// Moves all of it as one piece, and leaves out what's then off a grid of this size.
pub fn Backstitching.moved(
  self,
  across: Int,
  down: Int,
  width: Side,
  height: Side,
) -> Backstitching {
  require -longest_side <= across <= longest_side and -longest_side <= down <= longest_side
  claim keeps_styles(self, result)
  claim every link: Link {
    result.stitches.get(link)
      == if link.fits(width, height) { @stitches.get(link.moved(-across, -down)) } else { none }
  }

  var stitches = Map<Link, Floss>()
  for link, floss in @stitches {
    invariant every _, color in stitches { @styles.has(color) }
    invariant every other: Link {
      if other.fits(width, height) {
        source = other.moved(-across, -down)
        stitches.get(other) == if _rest.has(source) { none } else { @stitches.get(source) }
      } else {
        not stitches.has(other)
      }
    }

    moved = link.moved(across, down)
    if moved.fits(width, height) { stitches[moved] = floss }
  }

  styles = @styles.filter((floss, _) => is_used(stitches, floss))
  Backstitching { stitches, styles }
}
