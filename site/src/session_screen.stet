// One session: its jobs, what each of them hears, and the jobs that it had no room for.
import time { Date }
import ../../share/slots { Half }
import ../../src/account
import ../../src/cards { Card }
import ../../src/opening
import ../../src/session_file { KeptOut, Level }
import ./job_parts { JobLink, OutcomeBadge, StageBadge }
import ./job_rows { JobRow }
import ./lab_dates { Dated, lab_dates }
import ./session_parts {
  CloseButton, ConfirmButton, OpenThroughButton, ReopenButton, SessionBadge, SessionLink, WhoIsAway,
  is_unused,
}
import ./wait_parts { ConflictLine }

view SessionScreen(date: Date, half: Half) at "/sessions/{date}/{half}" in Dated {
  live file = await Server.session_file.get(date, half)
  live is_manager = await Server.account.is_manager()
  live dates = lab_dates()
  live session = @file.session
  live is_confirmed = not @session.confirmed.places.is_empty()

  <title>{@dates.slot_name(@session.slot)}</title>
  <header>
    <hgroup>
      <h1>{@dates.slot_name(@session.slot)}</h1><p><SessionBadge session={@session}/></p>
    </hgroup>
    if @is_manager and @session.phase is :ahead {
      if @session.opening is :closed(_) {
        <button on.click={await Server.opening.open(@session.slot)}>"Open this session"</button>
        if @file.reason_closed is some(reason) {
          <OpenThroughButton slot={@session.slot} reason={reason}/>
        }
      } else if @is_confirmed {
        <ReopenButton confirmed={@session.confirmed}/>
      } else {
        <CloseButton slot={@session.slot}/>
      }
      if not @session.proposed.places.is_empty() {
        <ConfirmButton proposed={@session.proposed} is_addition={@is_confirmed} class="primary"/>
      }
    }
  </header>
  <WhoIsAway session={@session}/>
  if is_unused(@session) { <p class="empty">"This session has no jobs."</p> }
  <ul class="job-rows inside">
    for card in @session.cards {
      <JobRow card={card}>
        view when() { <StageBadge stage={card.stage}/> }
        // The levels leave out jobs that have been reported on, so they'd then be too low.
        if @session.attempts.is_empty() {
          <Hearing card={card} level={@file.levels.first_where(it => it.listener == card.id)}/>
        }
      </JobRow>
    }
    for i, attempt in @session.attempts key i {
      <JobRow card={attempt.card}>
        view when() { <OutcomeBadge outcome={attempt.outcome}/> }
      </JobRow>
    }
  </ul>
  if @file.kept_out_count > 0 {
    <KeptOutList jobs={@file.kept_out} count={@file.kept_out_count}/>
  }
}

// The gauge runs from 0 to 100. Its band is what the job tolerates, and its bar is what it hears.
view Hearing(card: Card, level: Level?) {
  <div class="detail">
    <div class="gauge" aria-hidden="true">
      <span class="band" style.width="{card.tolerance}%"></span>
      <span class="heard" style.width="{level?.heard else 0}%"></span>
    </div>
    <p class="reason">
      if level is some(loudest) {
        "Hears {loudest.heard} from "
        <JobLink id={loudest.source} title={loudest.source_title}/>
        ", with {card.tolerance - loudest.heard} to spare."
      } else {
        "Hears nothing from the other rooms."
      }
    </p>
  </div>
}

view KeptOutList(jobs: List<KeptOut>, count: Int) {
  live dates = lab_dates()

  <section>
    <h2>"Kept out of this session"</h2>
    <ul class="job-rows outside">
      for job in jobs key job.card.id {
        <JobRow card={job.card}>
          view when() {
            if job.card.slot is some(slot) { <SessionLink slot={slot} dates={@dates}/> }
          }
          <div class="detail">
            for conflict in job.conflicts { <ConflictLine conflict={conflict}/> }
          </div>
        </JobRow>
      }
    </ul>
    if count > jobs.size {
      <a href="/queue">"And {count - jobs.size} more in the queue"</a>
    }
  </section>
}
