// Every waiting job, oldest first, with where it's going and what holds it up.
import time { Date }
import ../../src/board
import ../../src/waits { QueuedJob }
import ./job_parts { JobHeading, NewJobButton, Scores, ScoresKey }
import ./layout { Shell }
import ./session_parts { SessionLink }
import ./wait_parts { BriefWait }

view QueueScreen() at "/queue" in Shell {
  live queue = await Server.waits.queue()
  live today = await Server.board.today()

  <title>"Queue"</title>
  <header>
    <hgroup>
      <h1>"Queue"</h1>
      <p>"Oldest first, each job is proposed for the earliest session that it can share."</p>
    </hgroup>
    <NewJobButton/>
  </header>
  if @queue.is_empty() { <p class="empty">"No jobs are waiting."</p> } else { <ScoresKey/> }
  <ol class="job-rows">
    for queued in @queue key queued.card.id row_height 80 {
      <QueueRow queued={queued} today={@today}/>
    }
  </ol>
}

pub view QueueRow(queued: QueuedJob, today: Date) {
  <li class="job-row">
    <JobHeading card={queued.card}/>
    <Scores noise={queued.card.noise} tolerance={queued.card.tolerance}/>
    <span class="when"><SessionLink slot={queued.wait.slot} today={today}/></span>
    <div class="detail"><BriefWait wait={queued.wait} today={today}/></div>
  </li>
}
