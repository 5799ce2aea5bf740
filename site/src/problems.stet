// Everything that's wrong with the menus, with the author's own problems first.
import icons { Icon }
import ./parts { Dot }
import ./reports { Report, Topic }
import ./session
import ./setups
import ./survey { Trouble }
import ./surveyor

pub view Problems() {
  live theirs = session.problems.filter(report => not report.involves(session.mine.id))
  live lurking = surveyor.surveyed.troubles.filter(trouble => not trouble.setups.has(session.setup))
  live spare = session.all_reports.filter(report => report.is_harmless)

  <section aria-label="Yours, in this setup">
    <h2>"Yours, in this setup"</h2>
    if session.my_problems.is_empty() and surveyor.swaps_here.is_empty() {
      <p class="all-clear">
        <Icon name={icons.circle_check}/>
        if surveyor.is_busy {
          "None here so far."
        } else if @lurking.is_empty() {
          "None here, or in any other setup."
        } else {
          "None here."
        }
      </p>
    }
    for position, report in session.my_problems key position {
      <Card report={report} chosen={setups_with(report)}/>
    }
    <Cards troubles={surveyor.swaps_here}/>
  </section>
  if not @lurking.is_empty() {
    <section aria-label="Yours, in other setups">
      <h2>"Yours, in other setups"</h2>
      <Cards troubles={@lurking}/>
    </section>
  }
  if not @theirs.is_empty() {
    <section aria-label="Other plugins' own">
      <h2>"Other plugins' own"</h2>
      for position, report in @theirs key position { <Card report={report}/> }
    </section>
  }
  if not @spare.is_empty() {
    <section aria-label="Spare requests">
      <h2>"Spare requests"</h2>
      <p class="hint">
        "These don't apply here. That does no harm, since another request does the job, "
        "or they're for a later choice of menu."
      </p>
      for position, report in @spare key position { <Card report={report}/> }
    </section>
  }
}

fn setups_with(report: Report) -> List<Int> {
  surveyor.surveyed.troubles.first_where(one => one.report == report)?.setups else []
}

pub view Cards(troubles: [Trouble]) {
  for position, trouble in troubles key position {
    <Card report={trouble.report} chosen={trouble.setups}/>
  }
}

// `chosen` has the setups that it happens in, if it's one of hers.
view Card(report: Report, chosen: [Int] = []) {
  subject = report.parties.first_where(id => session.is_mine(id)) else report.parties[0]

  <article class="report" class.harmless={report.is_harmless}>
    <span class="topic {report.topic.name}" role="img" aria-label={report.topic.title}>
      <TopicIcon topic={report.topic}/>
    </span>
    <div>
      <h3><button class="plain" on.click={session.select(subject)}>{report.headline}</button></h3>
      <Explanation report={report}/>
      if not chosen.is_empty() { <When chosen={chosen} subject={report.headline}/> }
    </div>
  </article>
}

// Says which setups something happens in, and offers to go to one of them.
pub view When(chosen: [Int], subject: Str) {
  <p class="when">
    if surveyor.is_busy {
      "Trying every setup… "
    } else {
      "Happens {setups.describe(chosen, session.by_id)}. "
    }
    if setups.nearest(chosen, session.setup) is some(setup) and setup != session.setup {
      <button class="link" aria-label="Show me: {subject}" on.click={session.show_setup(setup)}>
        "Show me"
      </button>
    }
  </p>
}

pub view Explanation(report: Report) {
  <p class="detail">{report.detail}</p>
  if report.outcome() is some(outcome) { <p class="detail outcome">{outcome}</p> }
  if not report.causes.is_empty() {
    <ol class="causes">
      for position, cause in report.causes key position {
        <li><Dot of={cause.owner}/>{cause.text}</li>
      }
    </ol>
  }
}

pub view TopicIcon(topic: Topic) {
  match topic {
    :no_menu => <Icon name={icons.inbox}/>
    :contradiction => <Icon name={icons.refresh_cw}/>
    :missing_anchor => <Icon name={icons.unlink}/>
    :wrong_menu => <Icon name={icons.split}/>
    :letter_clash => <Icon name={icons.keyboard}/>
    :swap => <Icon name={icons.arrow_up_down}/>
  }
}
