// The lab's hours and time zone, for managers.
import editing { Draft }
import widgets/combobox { Combobox }
import widgets/toasts
import ../../src/opening
import ./layout { Field, Shell }

view HoursScreen() at "/hours" in Shell {
  live hours = await Server.opening.hours()
  var draft = Draft.of(@hours)
  live zones = Server.opening.zones(@draft.zone.text())

  <title>"Hours"</title>
  <header>
    <hgroup>
      <h1>"Hours"</h1>
      <p>"A session can be confirmed until it begins, and reported on from then."</p>
    </hgroup>
  </header>
  <form
    class="card"
    edits={edit @draft}
    key={0}
    on.submit={
      await Server.opening.set_hours(form)
      toasts.show("The lab's hours are saved.", kind: :success)
    }
  >
    <div>
      <label>
        "Time zone"
        <Combobox
          text={@draft.zone.text()}
          options={@zones else []}
          form-part={edit @draft.zone}
          on.input={@draft.zone.set(value)}
          on.pick={@draft.zone.set(value)}
        >
          view row(zone) { {zone} }
        </Combobox>
      </label>
    </div>
    <Field label="Mornings begin" type="time" value={edit @draft.morning} required/>
    <Field label="Afternoons begin" type="time" value={edit @draft.afternoon} required/>
    <Field label="Afternoons end" type="time" value={edit @draft.closing} required/>
    <p class="muted">
      "The lab is open Monday to Friday. To close a session, or open one at a weekend, choose it in the plan."
    </p>
    <footer><button class="primary">"Save"</button></footer>
  </form>
}
