// The buttons that move a job on. Each sends the job as it was shown, so that an old screen can't
// act on a job that has changed since.
import calls
import icons { Icon }
import widgets/dialog
import widgets/toasts
import ../../src/jobs { Standing }
import ../../src/state { Outcome }
import ./layout { Field }

pub view WithdrawButton(job: Standing) {
  live decision = calls.deciding_on(job)

  <button
    on.click={
      detail = "It leaves the queue for good, and loses its place."
      if await dialog.confirm(
        "Withdraw {job.title}?",
        detail: detail,
        accept: "Withdraw it",
        is_destructive: true,
      ) {
        await Server.jobs.withdraw(@decision.seen)
      }
    }
  >
    "Withdraw"
  </button>
}

pub view TakeOutButton(job: Standing) {
  live decision = calls.deciding_on(job)

  <button
    aria-label="Take {job.title} out of its session"
    on.click={
      detail = "It returns to its place in the queue, and a manager has to confirm it again. To keep it from being proposed for the same session, its researcher can give it a later date."
      if await dialog.confirm(
        "Take {job.title} out of its session?",
        detail: detail,
        accept: "Take it out",
      ) {
        await Server.jobs.take_out(@decision.seen)
      }
    }
  >
    "Take out of session"
  </button>
}

pub view ReportButtons(job: Standing) {
  var chosen: Outcome? = none

  <button aria-label="Mark {job.title} finished" on.click={@chosen = :finished}>
    <Icon name={icons.check}/>
    "Finished"
  </button>
  <button aria-label="Ask for another try at {job.title}" on.click={@chosen = :another_try}>
    <Icon name={icons.rotate_ccw}/>
    "Needs another try"
  </button>
  if @chosen is some(outcome) {
    <ReportDialog job={job} outcome={outcome} on.close={@chosen = none}/>
  }
}

view ReportDialog(job: Standing, outcome: Outcome, on.close) {
  live decision = calls.deciding_on(job)
  live is_finished = outcome is :finished

  <dialog.Dialog aria-label="Report on {job.title}" on.close={on.close()}>
    <form
      on.submit={
        news: Text = if @is_finished {
          "{job.title} is finished."
        } else {
          "{job.title} is back in the queue."
        }
        await Server.jobs.report(@decision.seen, outcome, form)
        toasts.show(news, kind: :success)
        await on.close()
      }
    >
      <h2>{job.title}</h2>
      <p class="muted">
        if @is_finished {
          "A finished job can't be reopened."
        } else {
          "It returns to the queue ahead of newer jobs, and its scores can be changed again."
        }
      </p>
      <Field label="A remark for the lab, if any" name="remark" autocomplete="off" autofocus/>
      <footer>
        <button class="primary">
          if @is_finished { "Mark finished" } else { "Return to the queue" }
        </button>
        <button type="button" on.click={on.close()}>"Cancel"</button>
      </footer>
    </form>
  </dialog.Dialog>
}
