// The pieces that show a job, wherever it's listed.
import icons { Icon }
import ../../src/access { Stage }
import ../../src/cards { Card }
import ../../src/planner { JobId }
import ../../src/state { Outcome }

pub view JobLink(id: JobId, title: Str) {
  <a class="job-link" href="/jobs/{Int(id)}"><span class="muted">"#{Int(id)} "</span>{title}</a>
}

// A job's title, with its room and its researcher under that.
pub view JobHeading(card: Card) {
  <div class="job-heading">
    <JobLink id={card.id} title={card.title}/>
    <small>
      "{card.room} · "
      if card.is_mine { <strong>"You"</strong> } else { {card.researcher} }
      if card.is_attended { " · Attended" }
    </small>
  </div>
}

pub view Scores(noise: Int, tolerance: Int) {
  <div class="scores">
    <span class="score noise" title="Noise">
      <Icon name={icons.volume_2}/>
      <span class="sr-only">"Noise "</span>
      <Bar points={noise}/>
    </span>
    <span class="score tolerance" title="Tolerance">
      <Icon name={icons.ear}/>
      <span class="sr-only">" Tolerance "</span>
      <Bar points={tolerance}/>
    </span>
  </div>
}

pub view ScoresKey() {
  <p class="key" aria-hidden="true">
    <span class="loud"><Icon name={icons.volume_2}/>" Noise it makes"</span>
    <span class="quiet"><Icon name={icons.ear}/>" Noise it tolerates"</span>
  </p>
}

view Bar(points: Int) {
  <span class="bar"><span style.width="{points}%"></span></span>
  <b>"{points}"</b>
}

pub table stage_name(stage: Stage) -> Str {
  :waiting   => "Proposed"
  :confirmed => "Confirmed"
  :due       => "Needs a report"
  :finished  => "Finished"
  :withdrawn => "Withdrawn"
}

pub view StageBadge(stage: Stage) {
  <span
    class="badge"
    class.primary={stage is :confirmed}
    class.warning={stage is :due}
    class.success={stage is :finished}
  >
    {stage_name(stage)}
  </span>
}

pub view OutcomeBadge(outcome: Outcome) {
  match outcome {
    :finished => <span class="badge success">"Finished"</span>
    :another_try => <span class="badge">"Needed another try"</span>
  }
}

pub view NewJobButton() {
  <a class="button primary" href="/new"><Icon name={icons.plus}/>"List a job"</a>
}
