// The next seven days, with the jobs in each morning and afternoon.
import icons { Icon }
import locale
import time { Date }
import ../../share/slots { half_of, week_name }
import ../../src/account
import ../../src/agenda { BookedJob }
import ../../src/board { Day, Session }
import ../../src/cards { Card }
import ../../src/rooms
import ./job_parts { JobHeading, NewJobButton, OutcomeBadge, Scores, ScoresKey, StageBadge }
import ./job_rows { BookedRow }
import ./lab_dates { Dated, lab_dates }
import ./session_parts { ConfirmButton, SessionBadge, WhoIsAway, address_of, is_unused }

view PlanScreen(from: Date? = none) at "/" in Dated {
  live week = await Server.board.week(from)
  live is_manager = await Server.account.is_manager()
  live to_report = await Server.agenda.to_report()
  live building = await Server.rooms.list()
  live first = from else @week.today
  live last = @first.plus_days(6) else @first

  <title>"Plan"</title>
  <header>
    <hgroup>
      <h1>"Plan"</h1>
      <p>{week_name(@first, @last)}</p>
    </hgroup>
    <nav class="row" aria-label="Weeks">
      <a class="button icon" href="/?from={@first.plus_days(-7) else @first}" aria-label="Earlier">
        <Icon name={icons.chevron_left}/>
      </a>
      <a class="button" href="/">"Today"</a>
      <a class="button icon" href="/?from={@first.plus_days(7) else @first}" aria-label="Later">
        <Icon name={icons.chevron_right}/>
      </a>
    </nav>
    <NewJobButton/>
  </header>
  if @building.rooms.is_empty() { <FirstSteps is_manager={@is_manager}/> }
  if not @to_report.is_empty() { <ReportsDue jobs={@to_report}/> }
  <div class="days">
    <ScoresKey/>
    for day in @week.days {
      <DayRow day={day} is_manager={@is_manager} is_today={day.date == @week.today}/>
    }
  </div>
  <p class="muted hours">
    "Sessions begin at {locale.time(@week.hours.morning)} and {locale.time(@week.hours.afternoon)}, {@week.hours.zone} time."
  </p>
}

view FirstSteps(is_manager: Bool) {
  <div class="card stack">
    <h2>"The lab has no rooms yet"</h2>
    if is_manager {
      <ol>
        <li>
          <a href="/rooms">"Add the rooms"</a>", and the noise that's lost between each pair."
        </li>
        <li><a href="/hours">"Set the hours"</a>" and the time zone."</li>
        <li><a href="/people">"Invite the researchers"</a>", who list their own jobs."</li>
      </ol>
    } else {
      <p>"Once a manager has added them, you can list your jobs."</p>
    }
  </div>
}

// A manager's list can be long, so it begins folded if it has other people's jobs. It never folds
// by itself, which would hide a report's dialog.
view ReportsDue(jobs: List<BookedJob>) {
  live dates = lab_dates()
  var begins_open = jobs.all(job => job.card.is_mine)

  <details class="reports-due" open={@begins_open}>
    <summary>"How did it go? {jobs.size.with_noun("job needs", "jobs need")} a report."</summary>
    <ul class="job-rows">
      for job in jobs key job.card.id { <BookedRow job={job} dates={@dates}/> }
    </ul>
  </details>
}

view DayRow(day: Day, is_manager: Bool, is_today: Bool) {
  live dates = lab_dates()

  <div class="day" class.today={is_today}>
    <h2>
      {@dates.day_name(day.date)}
      if is_today { <small>" Today"</small> }
    </h2>
    <SessionCard session={day.morning} is_manager={is_manager}/>
    <SessionCard session={day.afternoon} is_manager={is_manager}/>
  </div>
}

view SessionCard(session: Session, is_manager: Bool) {
  live dates = lab_dates()
  live is_confirmed = not session.confirmed.places.is_empty()

  <article
    class="session"
    class.bare={is_unused(session)}
    class.closed={session.opening is :closed(_)}
    class.confirmed={@is_confirmed}
    aria-label={@dates.slot_name(session.slot)}
  >
    <div class="heading">
      <h3>
        <a href={address_of(session.slot)}>
          {half_of(session.slot).name}<Icon name={icons.chevron_right}/>
        </a>
      </h3>
      <SessionBadge session={session}/>
      if is_manager and not session.proposed.places.is_empty() {
        <ConfirmButton proposed={session.proposed} is_addition={@is_confirmed} class="small"/>
      }
    </div>
    <WhoIsAway session={session}/>
    if not is_unused(session) {
      <ul>
        for card in session.cards {
          // A badge marks only the jobs that differ from their session.
          is_usual = card.stage is :confirmed or (card.stage is :waiting and not @is_confirmed)
          <JobLine card={card}>
            if not is_usual { <StageBadge stage={card.stage}/> }
          </JobLine>
        }
        for i, attempt in session.attempts key i {
          <JobLine card={attempt.card}><OutcomeBadge outcome={attempt.outcome}/></JobLine>
        }
      </ul>
    }
  </article>
}

view JobLine(card: Card, children: view()) {
  <li>
    <div class="job"><JobHeading card={card}/>children()</div>
    <Scores noise={card.noise} tolerance={card.tolerance}/>
  </li>
}
