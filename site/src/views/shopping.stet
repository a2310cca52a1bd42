// What to buy, and how that was worked out.
import icons { Icon }
import widgets/toasts
import ../rules/counts { backstitches_text }
import ../rules/fabric { margin_inches }
import ../state/work
import ./floss_table { FlossTable }

live cloth_name = "{work.fabric.cloth.title}, {work.fabric.threads_per_inch} threads per inch"
live cut_size = stitched_size(margin_inches)

fn stitched_size(margin: Int) -> Text {
  (width, height) = work.stitched.size()
  work.fabric.size_text(width, height, margin: margin)
}

pub view Shopping() {
  <div class="shopping">
    <header>
      <h2>"What to buy for “{work.design.shown_title()}”"</h2>
      <button on.click={copy_list()}><Icon name={icons.clipboard_list}/>"Copy list"</button>
    </header>
    <Summary/>
    <FlossTable/>
    <Method/>
  </div>
}

pub view Summary() {
  <dl class="summary">
    <div>
      <dt>"Floss"</dt>
      <dd>
        "{work.estimates.sum(it => it.skeins).with_noun("skein")} in {work.estimates.size.with_noun("color")}"
      </dd>
      <dd>
        "Use {work.fabric.strands.with_noun("strand")}, over {work.fabric.threads_per_stitch.with_noun("thread")}"
      </dd>
      if work.has_backstitch {
        <dd>"Backstitch with {work.fabric.backstitch_strands.with_noun("strand")}"</dd>
      }
      // These don't divide a skein's six strands, and the estimate counts all six.
      if work.fabric.strands is 4 | 5 {
        <dd>"Keep the leftover strands, and put them together."</dd>
      }
    </div>
    <div>
      <dt>"Fabric, with {margin_inches}-inch margins"</dt>
      <dd>{@cut_size}</dd>
      <dd>{@cloth_name}</dd>
    </div>
    <div>
      <dt>"Design"</dt>
      <dd>{stitched_size(0)}</dd>
      <dd>
        "{work.estimates.sum(it => it.crosses.count.full).with_commas()} full and "
        "{work.estimates.sum(it => it.crosses.count.half).with_commas()} half crosses"
      </dd>
      if work.has_backstitch {
        <dd>{backstitches_text(work.estimates.sum(it => it.backstitch.count))}</dd>
      }
    </div>
  </dl>
}

view Method() {
  <section class="method">
    <h3>"How the thread is worked out"</h3>
    <ol class="muted">
      <li>
        <b>"Runs. "</b>
        "The needle goes from each stitch to the nearest one of its color. If that would carry thread more than {work.fabric.hop_limit} squares from hole to hole, it's fastened off, and a new run begins."
      </li>
      <li>
        <b>"Travel. "</b>
        "Each leg on the front and each hop on the back is measured on your fabric. Every cross is finished before the next is begun."
      </li>
      if work.has_backstitch {
        <li>
          <b>"Backstitch. "</b>
          "It has runs of its own, which start from a loose end if there is one. Each takes three times its length, once in front and twice behind."
        </li>
      }
      <li>
        <b>"Tails. "</b>
        "A run is stitched in lengths of up to 45 cm, which lose 4 cm at each end. Then {work.fabric.spare_percent}% is added for tension and mistakes."
      </li>
      <li>
        <b>"Skeins. "</b>
        "A skein is 8 m of six strands, and you use {work.fabric.strands} at a time"
        if work.has_backstitch { ", or {work.fabric.backstitch_strands} for backstitch" }
        ". Each color is rounded up to whole skeins."
      </li>
    </ol>
  </section>
}

action copy_list() {
  skip if running

  var list = "{work.design.shown_title()}\nFabric: {@cloth_name}, {@cut_size}\n"
  for estimate in work.estimates {
    list.add("DMC {estimate.entry.floss.label()}: {estimate.skeins.with_noun("skein")}\n")
  }

  if await Clipboard.write(list) {
    toasts.show("Copied the shopping list.", kind: :success)
  } else {
    toasts.show("This browser wouldn't copy the list.", kind: :error)
  }
}
