// One job: where it stands, and why.
import widgets/relative_time { RelativeTime }
import ../../src/history { Entry }
import ../../src/job_file
import ../../src/notes
import ../../src/planner { JobId }
import ./job_buttons { ReportButtons, TakeOutButton, WithdrawButton }
import ./job_notes { JobNotes }
import ./job_parts { StageBadge }
import ./lab_dates { Dated, lab_dates }
import ./session_parts { SessionLink }
import ./wait_parts { FullWait }

view JobScreen(id: Int) at "/jobs/{id}" in Dated {
  live file = await Server.job_file.get(JobId(id))
  live private_notes = await Server.notes.get(JobId(id))
  live dates = lab_dates()
  live may_annotate = @file.allowed.has(:annotate)
  live card = @file.card

  <title>{@card.title}</title>
  <header>
    <hgroup>
      <h1>{@card.title}" "<StageBadge stage={@card.stage}/></h1>
      <p>"Job #{id}, listed by {@card.researcher}"</p>
      if @card.is_attended {
        <p>"Attended: {@card.researcher} has to be in the room."</p>
      }
    </hgroup>
    if @file.allowed.has(:update) { <a class="button" href="/jobs/{id}/edit">"Edit"</a> }
    <a class="button" href="/jobs/{id}/copy">"Copy"</a>
    if @file.allowed.has(:withdraw) { <WithdrawButton job={@file.standing}/> }
    if @file.allowed.has(:take_out) { <TakeOutButton job={@file.standing}/> }
    if @file.allowed.has(:report) { <ReportButtons job={@file.standing}/> }
  </header>
  <dl class="stats">
    <div><dt>"Room"</dt><dd>{@card.room}</dd></div>
    <div><dt>"Noise"</dt><dd class="loud">"{@card.noise}"</dd></div>
    <div><dt>"Tolerance"</dt><dd class="quiet">"{@card.tolerance}"</dd></div>
    if @card.slot is some(slot) {
      <div><dt>"Session"</dt><dd><SessionLink slot={slot} dates={@dates}/></dd></div>
    }
  </dl>
  <div class="columns">
    if @file.wait is some(wait) {
      <section><h2>"Why this session"</h2><FullWait wait={wait}/></section>
    }
    <section><h2>"History"</h2><History entries={@file.history}/></section>
  </div>
  if @private_notes is some(text) and (@may_annotate or not text.is_blank()) {
    <JobNotes id={JobId(id)} text={text} may_edit={@may_annotate}/>
  }
}

view History(entries: List<Entry>) {
  <ol class="timeline history">
    for entry in entries {
      <li>
        <p>{entry.what}</p>
        if not entry.remark.is_blank() { <p><q>{entry.remark}</q></p> }
        <small class="muted">"{entry.by}, "<RelativeTime at={entry.at} is_past={true}/></small>
      </li>
    }
  </ol>
}
