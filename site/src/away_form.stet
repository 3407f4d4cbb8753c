// Entering an absence. The form names the confirmed jobs that saving would take out.
import calls
import editing { Draft }
import time { Date }
import widgets/dialog { Dialog }
import widgets/toasts
import ../../share/slots { Half }
import ../../src/away { DisplacedJob, Leave, Person }
import ./lab_dates { lab_dates }
import ./layout { Field }

// `people` begins with the user, and only a manager's has anyone else.
pub view AwayDialog(people: List<Person>, on.close) {
  var draft = Draft<Leave>.blank().preset((edit new) => {
    new.period.person_id.set(people[0].id)
    new.period.first_half.set(:morning)
    new.period.last_half.set(:afternoon)
  })

  live answer = Server.away.displaced(@draft.period.value())
  live named = @answer else []
  live decision = calls.deciding_on(@named.map(job => job.id))

  <Dialog aria-label="Enter time away" on.close={on.close()}>
    <form
      edits={edit @draft}
      key={0}
      on.submit={
        _ = await Server.away.enter(@decision.seen, form)
        form.reset()
        toasts.show("The absence is saved.", kind: :success)
        await on.close()
      }
    >
      <h2>"Enter time away"</h2>
      if people.size > 1 {
        <div>
          <label>
            "Who"
            <select value={edit @draft.period.person_id}>
              for person in people { <option value={person.id}>{person.name}</option> }
            </select>
          </label>
        </div>
      }
      <SessionFields
        which="First"
        day={edit @draft.period.first_day}
        half={edit @draft.period.first_half}
      />
      <SessionFields
        which="Last"
        day={edit @draft.period.last_day}
        half={edit @draft.period.last_half}
      />
      <div>
        <Field label="Reason, if any" value={edit @draft.reason} autocomplete="off"/>
        <small>"Only the person who's away and the managers see it."</small>
      </div>
      <div aria-live="polite">
        if not @named.is_empty() { <Displaced jobs={@named}/> }
      </div>
      <footer>
        <button class="primary">"Save"</button>
        <button type="button" on.click={on.close()}>"Cancel"</button>
      </footer>
    </form>
  </Dialog>
}

view SessionFields(which: Str, edit day: Draft<Date>, edit half: Draft<Half>) {
  <div class="session-fields">
    <Field label="{which} day" type="date" value={edit @day} required/>
    <label>
      "{which} session"
      <select value={edit @half}>
        for choice in Half.all { <option value={choice.name}>{choice.name}</option> }
      </select>
    </label>
  </div>
}

view Displaced(jobs: List<DisplacedJob>) {
  live dates = lab_dates()

  <div class="alert warning displaced">
    <p>"Saving takes these confirmed jobs out of their sessions:"</p>
    <ul>
      for job in jobs {
        <li>"#{Int(job.id)} {job.title}, on {@dates.slot_name(job.slot)}"</li>
      }
    </ul>
  </div>
}
