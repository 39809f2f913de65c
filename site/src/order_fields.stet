// The fields of a job, for entering one or changing it.
import editing { Draft }
import icons { Icon }
import widgets/combobox { Combobox }
import ../../share/orders { Ink, Order, max_inks }
import ../../share/usual_inks
import ./dates
import ./frames { InkDot }
import ./layout { Field }

// `meshes` are those that the shop has screens of.
pub view OrderFields(edit order: Draft<Order>, meshes: [Int]) {
  <div class="field-pair">
    <Field label="Job name" value={edit @order.name} required autofocus/>
    <Field label="Customer" value={edit @order.customer}/>
    <Field label="Print date" type="date" value={edit @order.date} required/>
    <Field label="Shirts" inputmode="numeric" value={edit @order.shirts}/>
  </div>
  if @order.date.value() is some(date) and date < dates.today {
    <p class="warning" role="status">"That day has passed, so the job will show as late."</p>
  }
  <fieldset>
    <legend>"Ink colors, one screen each"</legend>
    <div class="ink-row muted" aria-hidden="true">
      <span>"Ink"</span><span></span><span>"Mesh"</span>
    </div>
    for ink in @order.inks {
      <InkFields order={edit @order} id={ink.id.value()} meshes={meshes}/>
    }
    <button
      type="button"
      class="small add-ink"
      disabled={@order.inks.size >= max_inks}
      on.click={@order.inks.add().id.set(new_ink_id())}
    >
      <Icon name={icons.plus}/>
      "Add a color"
    </button>
  </fieldset>
  <label>"Notes for the shop" <textarea value={edit @order.notes}></textarea></label>
  <label>
    <input type="checkbox" checked={edit @order.will_repeat}/>
    "Expect a repeat order, and hold the screens afterward"
  </label>
}

// An id names a design too, so a new color mustn't get one that a removed color had. A new job's
// first color has 0.
fn new_ink_id() -> Int { 1 + Random.below(1 << 50) }

// A row may move while one of its suggestions is being picked, so it's found by its id.
view InkFields(edit order: Draft<Order>, id: Int?, meshes: [Int]) {
  live place = @order.inks.find_where(it => it.id.value() == id)

  fn enter_name(name: Str) {
    i = @place else return
    editing.enter(edit @order.inks[i].name, name)
    if usual_inks.swatch_for(name) is some(swatch) { @order.inks[i].swatch.set(swatch) }
  }

  fn enter_mesh(mesh: Str) {
    i = @place else return
    editing.enter(edit @order.inks[i].mesh, mesh)
  }

  at = @place else return
  ink = @order.inks[at]
  position = at + 1

  <div class="ink-row">
    <div>
      <Combobox
        aria-label="Ink {position}"
        form-part={edit @order.inks[at].name}
        text={ink.name.text()}
        options={usual_inks.starting_with(ink.name.text())}
        on.input={enter_name(value)}
        on.pick={enter_name(value)}
        required
      >
        view row(name) {
          if usual_inks.swatch_for(name) is some(swatch) { <InkDot swatch={swatch}/> }
          {name}
        }
      </Combobox>
    </div>
    <input type="color" aria-label="Swatch {position}" value={edit @order.inks[at].swatch}/>
    <div>
      <Combobox
        aria-label="Mesh {position}"
        inputmode="numeric"
        form-part={edit @order.inks[at].mesh}
        text={ink.mesh.text()}
        options={meshes.filter(mesh => "{mesh}".starts_with(ink.mesh.text()))}
        on.input={enter_mesh(value)}
        on.pick={enter_mesh("{value}")}
        required
      >
        view row(mesh) { "{mesh}" }
      </Combobox>
    </div>
    <button
      type="button"
      class="ghost icon"
      aria-label="Remove color {position}"
      disabled={@order.inks.size == 1}
      on.click={@order.inks.retain(it => it.id.value() != id)}
    >
      <Icon name={icons.x}/>
    </button>
    if ink.mesh.value() is some(mesh) and not meshes.has(mesh) {
      <small class="warning" role="status">"The shop has no {mesh} mesh screens."</small>
    }
  </div>
}
