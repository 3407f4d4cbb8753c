// Listing, copying and editing a job. Each form says where it would go as its scores are typed.
import browser
import calls
import editing { Draft }
import router
import time { Date }
import ../../share/lock { lock_notice }
import ../../share/noise { Sound }
import ../../src/copying { Original }
import ../../src/job_file
import ../../src/jobs { Details }
import ../../src/planner { JobId }
import ../../src/rooms
import ../../src/waits
import ./lab_dates { Dated, lab_dates }
import ./layout { Field }
import ./wait_parts { BriefWait }

view NewJobScreen() at "/new" in Dated {
  live building = await Server.rooms.list()

  <title>"List a job"</title>
  <h1>"List a job"</h1>
  <NewJobForm building={@building} original={none}/>
}

view CopyJobScreen(id: Int) at "/jobs/{id}/copy" in Dated {
  live original = await Server.copying.start(JobId(id))
  live building = await Server.rooms.list()

  <title>"Copy {@original.title}"</title>
  <hgroup>
    <h1>"Copy job #{id}"</h1>
    if @original.gets_notes {
      <p>"The copy is a new job of yours. It starts with the original's private notes."</p>
    } else {
      <p>
        "The copy is a new job of yours. It starts with no notes, since the original's are private."
      </p>
    }
  </hgroup>
  <NewJobForm building={@building} original={@original}/>
}

view NewJobForm(building: rooms.Building, original: Original?) {
  live in_use = building.rooms.filter(room => not room.is_retired)

  // So that an edit to the original can't change scores that the person has already checked.
  var as_opened = original
  var draft = Draft<Details>.blank().preset((edit new) => fill_in(edit new, @as_opened))

  if @in_use.is_empty() {
    <p class="empty">"A manager has to add a room before anyone can list a job."</p>
  } else {
    <div class="job-form">
      <form
        edits={edit @draft}
        key={0}
        on.submit={
          id = if original is some(job) {
            await Server.copying.add(job.id, form)
          } else {
            await Server.jobs.add(form)
          }
          form.reset()
          router.push("/jobs/{Int(id)}")
        }
      >
        <JobFields draft={edit @draft} in_use={@in_use} is_locked={false}/>
        <footer><button class="primary">"Add to the queue"</button></footer>
      </form>
      <Outlook draft={@draft} id={none}/>
    </div>
  }
}

fn fill_in(edit draft: Draft<Details>, original: Original?) {
  draft.is_attended.set(original?.is_attended else true)
  job = original else return
  draft.title.set(job.title)
  if job.room is some(room) { draft.room.set(room) }
  draft.noise.set(job.noise)
  draft.tolerance.set(job.tolerance)
  draft.not_before.set(job.not_before)
}

view EditJobScreen(id: Int) at "/jobs/{id}/edit" in Dated {
  live file = await Server.job_file.get(JobId(id))
  live building = await Server.rooms.list()
  live dates = lab_dates()
  live is_locked = @file.standing.confirmed_for is not none

  // A change that was typed before the lock stays in this, so that the server refuses to save it.
  var draft = Draft.of(@file.details)

  <title>"Edit {@file.card.title}"</title>
  <h1>"Edit job #{id}"</h1>
  if not @file.allowed.has(:update) {
    <p class="empty">"Only its researcher can edit a job, and only while it's still to run."</p>
  } else {
    if @file.standing.confirmed_for is some(slot) {
      <p class="alert">
        "{lock_notice(@dates.slot_name(slot))} Other jobs were placed around them."
      </p>
    }
    <div class="job-form">
      <form
        edits={edit @draft}
        key={id}
        on.submit={
          if @file.standing.confirmed_for is some(slot) and has_unfinished_score(@draft) {
            fail calls.invalid(lock_notice(@dates.slot_name(slot)))
          }
          await Server.jobs.update(JobId(id), form)
          router.push("/jobs/{id}")
        }
      >
        <JobFields
          draft={edit @draft}
          in_use={@building.rooms.filter(room => not room.is_retired)}
          is_locked={@is_locked}
        />
        <footer>
          <button class="primary">"Save"</button>
          <button type="button" on.click={router.push("/jobs/{id}")}>"Cancel"</button>
        </footer>
      </form>
      if not @is_locked {
        <Outlook draft={@draft} id={JobId(id)}/>
      }
    </div>
  }
}

// Such an entry can't be sent for the server to refuse, or mended while it's locked. A half-typed
// date isn't even in the draft, and the browser doesn't check a field that's disabled.
fn has_unfinished_score(draft: Draft<Details>) -> Bool {
  date_field = document.get_element_by_id("not-before")?.as<HTMLInputElement>()
  draft.room.value() is none
    or draft.noise.value() is none
    or draft.tolerance.value() is none
    or date_field?.validity.bad_input == true
}

view JobFields(edit draft: Draft<Details>, in_use: List<rooms.Room>, is_locked: Bool) {
  <Field label="Title" value={edit @draft.title} required autofocus autocomplete="off"/>
  <div>
    <label>
      "Room"
      <select value={edit @draft.room} disabled={is_locked} required>
        <option value="">"Choose a room"</option>
        for room in in_use { <option value="{Int(room.id)}">{room.name}</option> }
      </select>
    </label>
  </div>
  <div class="scores">
    <div>
      <Field
        label="Noise"
        inputmode="numeric"
        value={edit @draft.noise}
        disabled={is_locked}
        required
      />
      <small>"How much it makes, from 0 for silent to 100."</small>
    </div>
    <div>
      <Field
        label="Tolerance"
        inputmode="numeric"
        value={edit @draft.tolerance}
        disabled={is_locked}
        required
      />
      <small>"The most that it can stand from another room, from 0 to 100."</small>
    </div>
  </div>
  <div>
    <label>
      <input type="checkbox" checked={edit @draft.is_attended} disabled={is_locked}/>
      "I have to be in the room"
    </label>
    <small>"Two jobs that both need you are never given the same session."</small>
  </div>
  <div>
    <Field
      id="not-before"
      label="Not before"
      type="date"
      value={edit @draft.not_before}
      disabled={is_locked}
    />
    <small>"Leave this blank if it's ready to run."</small>
  </div>
}

// `id` is the job that's being edited, which keeps its place in the queue.
view Outlook(draft: Draft<Details>, id: JobId?) {
  <aside class="card stack" aria-live="polite">
    <h2>"Where it would go"</h2>
    if (draft.room.value(), draft.noise.value(), draft.tolerance.value(), draft.is_attended.value())
        is (some(room), some(noise), some(tolerance), some(is_attended)) {
      <Forecast
        sound={Sound { room, noise, tolerance, is_attended }}
        not_before={draft.not_before.value() else none}
        id={id}
      />
    } else {
      <p class="muted">"Choose a room and enter both scores to see its session."</p>
    }
  </aside>
}

view Forecast(sound: Sound, not_before: Date?, id: JobId?) {
  live dates = lab_dates()
  live answer = Server.waits.forecast(sound, not_before, id)

  if @answer is some(some(wait)) {
    <p class="forecast">{@dates.slot_name(wait.slot)}</p>
    <div class="reasons"><BriefWait wait={wait} dates={@dates}/></div>
  }
}
