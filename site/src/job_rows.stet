// A job's row in a list, for every screen that has one.
import ../../src/agenda { BookedJob }
import ../../src/cards { Card }
import ../../src/waits { QueuedJob }
import ./job_buttons { ReportButtons }
import ./job_parts { JobHeading, Scores, StageBadge }
import ./lab_dates { lab_dates }
import ./session_parts { SessionLink }
import ./wait_parts { BriefWait }

// `when` is the job's session or a badge. The children are the last column, of class "detail".
pub view JobRow(card: Card, when: view(), children: view()) {
  <li class="job-row">
    <JobHeading card={card}/>
    <Scores noise={card.noise} tolerance={card.tolerance}/>
    <span class="when">when()</span>
    children()
  </li>
}

pub view QueueRow(queued: QueuedJob, dates: lab_dates) {
  <JobRow card={queued.card}>
    view when() { <SessionLink slot={queued.wait.slot} dates={dates}/> }
    <div class="detail"><BriefWait wait={queued.wait} dates={dates}/></div>
  </JobRow>
}

pub view BookedRow(job: BookedJob, dates: lab_dates) {
  <JobRow card={job.card}>
    view when() {
      if job.card.slot is some(slot) { <SessionLink slot={slot} dates={dates}/> }
    }
    <div class="detail row">
      if job.card.stage is :due {
        <ReportButtons job={job.standing}/>
      } else {
        <StageBadge stage={job.card.stage}/>
      }
    </div>
  </JobRow>
}
