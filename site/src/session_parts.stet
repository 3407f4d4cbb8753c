// The pieces that show a session, and a manager's buttons for it.
import calls
import icons { Icon }
import widgets/dialog
import widgets/toasts
import ../../share/slots { Slot, date_of, half_of }
import ../../src/board { Session }
import ../../src/confirming { Lineup }
import ../../src/opening
import ./lab_dates { lab_dates }
import ./layout { Field }

pub fn is_unused(session: Session) -> Bool {
  session.cards.is_empty() and session.attempts.is_empty()
}

pub fn address_of(slot: Slot) -> Href { "/sessions/{date_of(slot)}/{half_of(slot).name}" }

pub view SessionLink(slot: Slot, dates: lab_dates) {
  <a class="session-link" href={address_of(slot)}>{dates.slot_name(slot)}</a>
}

pub view SessionBadge(session: Session) {
  if session.opening is :closed(reason) {
    <span class="state muted">"Closed: {reason}"</span>
  } else if is_unused(session) {
    <span class="state muted">
      if session.phase is :ahead { "Free" } else { "Not used" }
    </span>
  } else if session.phase is :under_way {
    <span class="state badge success">"Under way"</span>
  } else if session.phase is :over {
    <span class="state badge">"Over"</span>
  } else if session.confirmed.places.is_empty() {
    <span class="state badge">"Proposed"</span>
  } else {
    <span class="state badge primary"><Icon name={icons.lock}/>"Confirmed"</span>
  }
}

pub view WhoIsAway(session: Session) {
  if not session.away.is_empty() {
    <p class="away reason muted"><Icon name={icons.plane}/>" Away: {session.away.join(", ")}"</p>
  }
}

// It sends the jobs that are on the screen, and is refused if they've changed.
pub view ConfirmButton(proposed: Lineup, is_addition: Bool, ...button) {
  live dates = lab_dates()
  live decision = calls.deciding_on(proposed)
  live name = @dates.slot_name(proposed.slot)
  live count = proposed.places.size

  <button
    aria-label="Confirm {@name}"
    on.click={
      news = "{@name} is confirmed."
      await Server.confirming.confirm(@decision.seen)
      toasts.show(news, kind: :success)
    }
    ...
  >
    if is_addition { "Confirm {@count} more" } else { "Confirm {@count.with_noun("job", "jobs")}" }
  </button>
}

pub view ReopenButton(confirmed: Lineup) {
  live dates = lab_dates()
  live decision = calls.deciding_on(confirmed)

  <button
    on.click={
      detail =
        "Its jobs return to their places in the queue, and their scores can be changed again."
      if await dialog.confirm(
        "Reopen {@dates.slot_name(confirmed.slot)}?",
        detail: detail,
        accept: "Reopen it",
      ) {
        await Server.confirming.reopen(@decision.seen)
      }
    }
  >
    "Reopen"
  </button>
}

pub view CloseButton(slot: Slot) {
  live dates = lab_dates()
  var is_asking = false

  <button on.click={@is_asking = true}>"Close this session"</button>
  if @is_asking {
    <dialog.Dialog aria-label="Close the lab" on.close={@is_asking = false}>
      <form on.submit={await Server.opening.close(slot, form)}>
        <h2>"Close {@dates.slot_name(slot)}"</h2>
        <p class="muted">"Jobs that were proposed for it move to later sessions."</p>
        <Field label="Reason" name="reason" required autofocus/>
        <Field label="Stay closed through this day, if longer" name="through" type="date"/>
        <footer>
          <button class="primary">"Close it"</button>
          <button type="button" on.click={@is_asking = false}>"Cancel"</button>
        </footer>
      </form>
    </dialog.Dialog>
  }
}

// It sends the reason that's on the screen, and is refused if that has changed.
pub view OpenThroughButton(slot: Slot, reason: Text) {
  live dates = lab_dates()
  var is_asking = false
  live decision = calls.deciding_on(reason)

  <button on.click={@is_asking = true}>"Open through…"</button>
  if @is_asking {
    <dialog.Dialog aria-label="Open the lab" on.close={@is_asking = false}>
      <form on.submit={await Server.opening.open_through(slot, @decision.seen, form)}>
        <h2>"Open from {@dates.slot_name(slot)}"</h2>
        <p class="muted">
          "This opens the sessions that were closed for “{reason}”. Other closures and ordinary weekends stay closed."
        </p>
        <Field label="Last day to open" name="through" type="date" required autofocus/>
        <footer>
          <button class="primary">"Open them"</button>
          <button type="button" on.click={@is_asking = false}>"Cancel"</button>
        </footer>
      </form>
    </dialog.Dialog>
  }
}
