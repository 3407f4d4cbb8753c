// Every waiting job, oldest first, with where it's going and what holds it up.
import ../../src/waits
import ./job_parts { NewJobButton, ScoresKey }
import ./job_rows { QueueRow }
import ./lab_dates { Dated, lab_dates }

view QueueScreen() at "/queue" in Dated {
  live queue = await Server.waits.queue()
  live dates = lab_dates()

  <title>"Queue"</title>
  <header>
    <hgroup>
      <h1>"Queue"</h1>
      <p>"Oldest first, each job is proposed for the earliest session that it can share."</p>
    </hgroup>
    <NewJobButton/>
  </header>
  if @queue.is_empty() { <p class="empty">"No jobs are waiting."</p> } else { <ScoresKey/> }
  <ol class="job-rows">
    for queued in @queue key queued.card.id row_height 80 {
      <QueueRow queued={queued} dates={@dates}/>
    }
  </ol>
}
