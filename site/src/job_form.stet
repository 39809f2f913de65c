// The pages where a manager enters a job or changes one.
import drafts
import editing { Draft }
import router
import ../../share/orders { Order }
import ../../src/jobs
import ./layout { Shell }
import ./order_fields { OrderFields }

view NewJobPage() at "/jobs/new" in Shell {
  live meshes = await Server.jobs.meshes_in_stock()
  var draft = Draft<Order>.blank().preset((edit new) => new.inks.add().id.set(0))

  <title>"New job"</title>
  <main class="flow narrow">
    <h1>"New job"</h1>
    <form
      class="card"
      edits={edit @draft}
      key="new"
      on.submit={
        number = await Server.jobs.add(form)
        form.reset()
        router.push("/jobs/{number}")
      }
    >
      <OrderFields order={edit @draft} meshes={@meshes}/>
      <drafts.Autosave name="new job"/>
      <footer>
        <button
          type="button"
          on.click={
            form.reset()
            router.push("/")
          }
        >
          "Cancel"
        </button>
        <button class="primary">"Add job"</button>
      </footer>
    </form>
  </main>
}

view EditJobPage(number: Int) at "/jobs/{number}/edit" in Shell {
  live meshes = await Server.jobs.meshes_in_stock()
  live saved = await Server.jobs.order_to_edit(number)
  var draft = Draft.of(@saved)

  <title>"Edit {@saved.name}"</title>
  <main class="flow narrow">
    <h1>"Edit job #{number}"</h1>
    <form
      class="card"
      edits={edit @draft}
      key={number}
      on.submit={
        await Server.jobs.update(number, form)
        router.push("/jobs/{number}")
      }
    >
      <OrderFields order={edit @draft} meshes={@meshes}/>
      <p class="muted">
        "A color gives up its screen if you remove it or change its mesh. Renaming it keeps the design, so for new artwork, remove the color and add another."
      </p>
      <drafts.Autosave name="job {number}"/>
      <footer>
        <button
          type="button"
          on.click={
            form.reset()
            router.push("/jobs/{number}")
          }
        >
          "Cancel"
        </button>
        <button class="primary">"Save"</button>
      </footer>
    </form>
  </main>
}
