// The cloth's count and color, and how large the design comes out on it.
import ../rules/fabric { Cloth, ThreadsPerInch }
import ../state/work
import ./number_field { NumberField }
import ./sizing { ResizeDialog }

pub view FabricPanel() {
  var is_resizing = false
  var typed_count: ThreadsPerInch = work.fabric.threads_per_inch

  fabric = work.fabric
  (width, height) = (work.chart.width, work.chart.height)

  <section class="panel" aria-label="Fabric">
    <header>
      <h2>"Fabric"</h2>
      <div class="cloths" role="group" aria-label="Cloth color">
        for cloth in Cloth.all {
          <button
            class="plain"
            aria-label="{cloth.title} cloth"
            aria-pressed={cloth == fabric.cloth}
            data-tip={cloth.title}
            style.background-color="{cloth.color}"
            on.click={work.change(design => design.fabric.cloth = cloth)}
          ></button>
        }
      </div>
    </header>
    <div class="fields">
      <NumberField
        label="Threads per inch"
        number={fabric.threads_per_inch}
        typed={edit @typed_count}
        on.adjust={work.adjust(:threads_per_inch, design => design.fabric.threads_per_inch = value)}
      >
        <input type="number" min="6" max="60" value={edit @typed_count}/>
      </NumberField>
      <label>
        "Stitch over"
        <select
          value={fabric.threads_per_stitch}
          on.change={work.change(design => design.fabric.threads_per_stitch = value)}
        >
          <option value="1">"1 (Aida)"</option>
          <option value="2">"2 (linen)"</option>
        </select>
      </label>
    </div>
    <footer>
      <p class="size">
        "{width} × {height} squares"
        <br/>
        <span class="muted">{fabric.size_text(width, height)}</span>
      </p>
      <button class="small" on.click={@is_resizing = true}>"Resize"</button>
    </footer>
    if @is_resizing { <ResizeDialog on.close={@is_resizing = false}/> }
  </section>
}
