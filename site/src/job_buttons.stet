// The buttons that move a job on. Each sends the job as it was shown, so that an old screen can't
// act on a job that has changed since.
import calls
import widgets/dialog
import ../../src/jobs { Standing }

pub view WithdrawButton(job: Standing) {
  live decision = calls.deciding_on(job)

  <button
    on.click={
      detail = "It leaves the queue for good, and loses its place."
      if await dialog.confirm(
        "Withdraw {job.title}?",
        detail: detail,
        accept: "Withdraw it",
        is_destructive: true,
      ) {
        await Server.jobs.withdraw(@decision.seen)
      }
    }
  >
    "Withdraw"
  </button>
}

pub view TakeOutButton(job: Standing) {
  live decision = calls.deciding_on(job)

  <button
    aria-label="Take {job.title} out of its session"
    on.click={
      detail = "It returns to its place in the queue, and a manager has to confirm it again. To keep it from being proposed for the same session, give it a later date."
      if await dialog.confirm(
        "Take {job.title} out of its session?",
        detail: detail,
        accept: "Take it out",
      ) {
        await Server.jobs.take_out(@decision.seen)
      }
    }
  >
    "Take out of session"
  </button>
}
