// The fields of a job, for entering one or changing it.
import editing { Draft }
import icons { Icon }
import ../../share/orders { Ink, Order, max_inks }
import ../../share/usual_inks
import ./dates
import ./layout { Field }

// `meshes` are those that the shop has screens of.
pub view OrderFields(edit order: Draft<Order>, meshes: [Int]) {
  <div class="field-pair">
    <Field label="Job name" value={edit @order.name} required autofocus/>
    <Field label="Customer" value={edit @order.customer}/>
    <Field label="Print date" type="date" value={edit @order.date} required/>
    <Field label="Shirts" inputmode="numeric" value={edit @order.shirts}/>
  </div>
  if @order.date.value() is some(date) and date < dates.today {
    <p class="warning" role="status">"That day has passed, so the job will show as late."</p>
  }
  <fieldset>
    <legend>"Ink colors, one screen each"</legend>
    for i, _ink in @order.inks {
      <InkFields
        ink={edit @order.inks[i]}
        position={i + 1}
        meshes={meshes}
        is_only={@order.inks.size == 1}
        on.remove={_ = @order.inks.remove(i)}
      />
    }
    <button
      type="button"
      class="small add-ink"
      disabled={@order.inks.size >= max_inks}
      on.click={@order.inks.add().id.set(new_ink_id())}
    >
      <Icon name={icons.plus}/>
      "Add a color"
    </button>
  </fieldset>
  <label>"Notes for the shop" <textarea value={edit @order.notes}></textarea></label>
  <label>
    <input type="checkbox" checked={edit @order.will_repeat}/>
    "Expect a repeat order, and hold the screens afterward"
  </label>
  <datalist id="ink-names">
    for name in usual_inks.names() { <option value={name}></option> }
  </datalist>
  <datalist id="meshes">
    for mesh in meshes { <option value="{mesh}"></option> }
  </datalist>
}

// An id names a design too, so a new color mustn't get one that a removed color had. A new job's
// first color has 0.
fn new_ink_id() -> Int { 1 + Random.below(1 << 50) }

view InkFields(edit ink: Draft<Ink>, position: Int, meshes: [Int], is_only: Bool, on.remove) {
  fn match_swatch() {
    if usual_inks.swatch_for(@ink.name.text()) is some(swatch) { @ink.swatch.set(swatch) }
  }

  <div class="ink-row">
    <div>
      <input
        aria-label="Ink {position}"
        placeholder="Ink, such as Navy"
        list="ink-names"
        value={edit @ink.name}
        on.change={match_swatch()}
        required
      />
    </div>
    <input type="color" aria-label="Swatch {position}" value={edit @ink.swatch}/>
    <div>
      <input
        aria-label="Mesh {position}"
        placeholder="Mesh"
        inputmode="numeric"
        list="meshes"
        value={edit @ink.mesh}
        required
      />
    </div>
    <button
      type="button"
      class="ghost icon"
      aria-label="Remove color {position}"
      disabled={is_only}
      on.click={on.remove()}
    >
      <Icon name={icons.x}/>
    </button>
    if @ink.mesh.value() is some(mesh) and not meshes.has(mesh) {
      <small class="warning" role="status">"The shop has no {mesh} mesh screens."</small>
    }
  </div>
}
