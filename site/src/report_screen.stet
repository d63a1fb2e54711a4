// One bench test in full, where it can be retired.
import icons { Icon }
import locale
import widgets/dialog
import ../../share/materials { names_of }
import ../../src/account
import ../../src/bench { Report }
import ./layout { DialogButtons, Shell }
import ./mark_badges { OutcomeBadge }
import ./sketch { Sketch }

view ReportScreen(number: Int) at "/tests/{number}" in Shell {
  live report = await Server.bench.one(number)
  live me = await Server.account.me()
  live pair = Sketch.from_doses(@report.fluid.id, [@report.first.dose(), @report.second.dose()])
  var is_retiring = false

  <title>"Test {number}"</title>
  <header>
    <hgroup>
      <h1>{names_of(@report.first.additive, @report.second.additive)}</h1>
      <p>
        "Test {number}, recorded by {@report.author} on {locale.date_time(@report.recorded_at)}"
      </p>
    </hgroup>
    if @me.is_engineer {
      <a class="button" href="/tests/new?pair={@pair}">
        <Icon name={icons.repeat}/>"Record a repeat"
      </a>
    }
    if @report.may_retire {
      <button on.click={@is_retiring = true}><Icon name={icons.archive}/>"Retire"</button>
    }
  </header>
  if @report.retirement is some(retirement) {
    <div class="alert warning">
      <div>
        <strong>
          "Retired by {retirement.by} on {locale.moment_date(retirement.at)}, so it counts for nothing."
        </strong>
        <p class="notes">{retirement.reason}</p>
      </div>
    </div>
  }
  <ReportFacts report={@report}/>
  if not @report.notes.is_blank() {
    <section><h2>"Notes"</h2><p class="notes">{@report.notes}</p></section>
  }
  if @is_retiring {
    <RetireDialog report={@report} on.close={@is_retiring = false}/>
  }
}

view ReportFacts(report: Report) {
  <dl class="card facts">
    <div>
      <dt>"Result"</dt>
      <dd><OutcomeBadge outcome={report.outcome} is_retired={report.retirement is not none}/></dd>
    </div>
    <div><dt>"Base fluid"</dt><dd>{report.fluid.name}</dd></div>
    <div><dt>{report.first.additive.name}</dt><dd>{report.first.measure()}</dd></div>
    <div><dt>{report.second.additive.name}</dt><dd>{report.second.measure()}</dd></div>
    <div><dt>"Tested on"</dt><dd>{locale.date(report.tested_on)}</dd></div>
  </dl>
}

view RetireDialog(report: Report, on.close) {
  <dialog.Dialog aria-label="Retire this test?" on.close={on.close()}>
    <form
      on.submit={
        await Server.bench.retire(report.number, form)
        await on.close()
      }
    >
      <h2>"Retire test {report.number}?"</h2>
      <p>"It will stay on record, but will stop counting in every mix. This can't be undone."</p>
      if report.outcome == :failure {
        <p class="alert warning">
          "Pairs that this failure holds back may turn to passed. Retire it only if the test itself was faulty, and not because another one passed."
        </p>
      }
      <label>
        "What was wrong with it?" <textarea name="reason" required autofocus></textarea>
      </label>
      <DialogButtons accept="Retire test" on.cancel={on.close()}/>
    </form>
  </dialog.Dialog>
}
