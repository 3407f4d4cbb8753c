// The pieces that say why a job is waiting.
import icons { Icon }
import ../../share/noise { Clash }
import ../../src/waits { Conflict, Wait }
import ./job_parts { JobLink }
import ./lab_dates { lab_dates }
import ./session_parts { SessionLink }

table clash_name(clash: Clash) -> Str {
  :same_room    => "Same room"
  :disturbs     => "Too loud"
  :is_disturbed => "Needs quiet"
  :both_ways    => "Both too loud"
  :same_person  => "Same person"
}

pub view ConflictLine(conflict: Conflict) {
  <p class="reason">
    <span class="badge clash clash-{conflict.clash.name}">{clash_name(conflict.clash)}</span>
    " "
    <JobLink id={conflict.job} title={conflict.title}/>
    " {conflict.why}"
  </p>
}

// What the calendar and the researcher's absences add to a wait, apart from other jobs.
view Holds(wait: Wait, dates: lab_dates) {
  if wait.held_until is some(date) {
    <p class="reason">
      <Icon name={icons.calendar_clock}/>" It can't run before {dates.day_name(date)}."
    </p>
  }
  for closure in wait.closures {
    (first, last) = (dates.slot_name(closure.first), dates.slot_name(closure.last))
    when: Text = if first == last { "on {first}" } else { "from {first} to {last}" }
    <p class="reason">
      <Icon name={icons.calendar_x}/>
      " The lab is closed {when}: {closure.reason}"
    </p>
  }
  for span in wait.absences {
    <p class="reason">
      <Icon name={icons.plane}/>" {wait.researcher} is away {dates.span_name(span)}."
    </p>
  }
  if wait.held_until is none
      and wait.closures.is_empty()
      and wait.absences.is_empty()
      and wait.conflict_count == 0 {
    <p class="reason muted">"Nothing is in its way. This is the next open session."</p>
  }
}

// For a list, which has only the first few conflicts.
pub view BriefWait(wait: Wait, dates: lab_dates) {
  live more = wait.conflict_count - wait.conflicts.size

  <Holds wait={wait} dates={dates}/>
  for i, conflict in wait.conflicts {
    if i == 0 or wait.conflicts[i - 1].slot != conflict.slot {
      <small class="passed muted">"Not {dates.slot_name(conflict.slot)}:"</small>
    }
    <ConflictLine conflict={conflict}/>
  }
  if @more > 0 {
    <p class="reason muted">"And {@more.with_noun("more conflict", "more conflicts")}."</p>
  }
}

// Each session that the job has to pass over, and then the one that it fits.
pub view FullWait(wait: Wait) {
  live dates = lab_dates()
  live passed = Set.of(wait.conflicts.map(conflict => conflict.slot))

  <Holds wait={wait} dates={@dates}/>
  <ol class="timeline wait">
    for slot in @passed key slot {
      <li>
        <h3><SessionLink slot={slot} dates={@dates}/></h3>
        for conflict in wait.conflicts if conflict.slot == slot {
          <ConflictLine conflict={conflict}/>
        }
      </li>
    }
    <li class="reached">
      <h3><SessionLink slot={wait.slot} dates={@dates}/></h3><p>"It fits here."</p>
    </li>
  </ol>
}
