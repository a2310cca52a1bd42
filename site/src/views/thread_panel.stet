// How the design is to be stitched, and how much thread that takes.
import ../rules/fabric { SparePercent }
import ../rules/thread { length_text }
import ../state/work
import ./number_field { NumberField }

pub view ThreadPanel() {
  <section class="panel" aria-label="Thread">
    <header>
      <h2>"Thread"</h2>
      <strong class="thread-total">
        "{length_text(work.usage.total())} from "
        {work.estimates.sum(it => it.skeins).with_noun("skein")}
      </strong>
    </header>
    <Breakdown/>
    <Settings/>
  </section>
}

// Where the thread goes. The style sheet colors each part by its name.
table Part   | title: Str {
  crosses    | "Crosses"
  backstitch | "Backstitch"
  hops       | "Hops"
  tails      | "Tails"
  spare      | "Spare"
}

fn length_of(part: Part) -> Int {
  match part {
    :crosses => work.estimates.sum(it => it.crosses.usage.stitches)
    :backstitch => work.estimates.sum(it => it.backstitch.usage.stitches)
    :hops => work.usage.hops
    :tails => work.usage.tails
    :spare => work.usage.spare
  }
}

view Breakdown() {
  live parts = Part.all.filter(part => part != :backstitch or work.has_backstitch)

  <div class="bar" aria-hidden="true">
    for part in @parts {
      <span class="part-{part.name}" style.flex-grow="{length_of(part)}"></span>
    }
  </div>
  <dl class="breakdown">
    for part in @parts {
      <div class="part-{part.name}">
        <dt>{part.title}</dt><dd>{length_text(length_of(part))}</dd>
      </div>
    }
  </dl>
}

view Settings() {
  var typed_spare: SparePercent = work.fabric.spare_percent

  fabric = work.fabric

  <label>
    <span class="reading">
      "Longest hop"
      <span class="muted">
        "{fabric.hop_limit} squares, {fabric.millimeters(F64(fabric.hop_limit)).to_fixed(1)} mm"
      </span>
    </span>
    <input
      type="range"
      aria-label="Longest hop"
      min="2"
      max="12"
      value={fabric.hop_limit}
      on.input={work.adjust(:hop_limit, design => design.fabric.hop_limit = value)}
    />
    <small class="run-count">
      "That makes {work.estimates.sum(it => it.run_count()).with_noun("run")} to start and fasten off."
    </small>
  </label>
  <div class="fields">
    <label>
      "Strands"
      <select
        value={fabric.strands}
        on.change={work.change(design => design.fabric.strands = value)}
      >
        for strands in 1..=6 { <option value="{strands}">"{strands}"</option> }
      </select>
    </label>
    <label>
      "Backstitch strands"
      <select
        value={fabric.backstitch_strands}
        on.change={work.change(design => design.fabric.backstitch_strands = value)}
      >
        for strands in 1..=3 { <option value="{strands}">"{strands}"</option> }
      </select>
    </label>
    <NumberField
      label="Spare (%)"
      number={fabric.spare_percent}
      typed={edit @typed_spare}
      on.adjust={work.adjust(:spare_percent, design => design.fabric.spare_percent = value)}
    >
      <input type="number" min="0" max="100" value={edit @typed_spare}/>
    </NumberField>
  </div>
}
