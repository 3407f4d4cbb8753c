// One job: where it stands, and why.
import ../../share/slots { slot_name }
import ../../src/job_file
import ../../src/planner { JobId }
import ./job_buttons { TakeOutButton, WithdrawButton }
import ./job_parts { StageBadge }
import ./layout { Shell }
import ./wait_parts { FullWait }

view JobScreen(id: Int) at "/jobs/{id}" in Shell {
  live file = await Server.job_file.get(JobId(id))
  live card = @file.card

  <title>{@card.title}</title>
  <header>
    <hgroup>
      <h1>{@card.title}" "<StageBadge stage={@card.stage}/></h1>
      <p>"Job #{id}, listed by {@card.researcher}"</p>
    </hgroup>
    if @file.allowed.has(:update) { <a class="button" href="/jobs/{id}/edit">"Edit"</a> }
    if @file.allowed.has(:withdraw) { <WithdrawButton job={@file.standing}/> }
    if @file.allowed.has(:take_out) { <TakeOutButton job={@file.standing}/> }
  </header>
  <dl class="stats">
    <div><dt>"Room"</dt><dd>{@card.room}</dd></div>
    <div><dt>"Noise"</dt><dd class="loud">"{@card.noise}"</dd></div>
    <div><dt>"Tolerance"</dt><dd class="quiet">"{@card.tolerance}"</dd></div>
    if @card.slot is some(slot) {
      <div><dt>"Session"</dt><dd>{slot_name(slot)}</dd></div>
    }
  </dl>
  if @file.wait is some(wait) {
    <section><h2>"Why this session"</h2><FullWait wait={wait}/></section>
  }
}
