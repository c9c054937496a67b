// The slip that starts a blank form for another name.
import widgets/dialog
import ./admission
import ./currency { Currency }
import ./domain
import ./name_field { NameField }
import ./safekeeping
import ./saved
import ./slip { Slip }
import ./wording

var is_open = false

pub fn open() { @is_open = true }

pub view NewSurvey() {
  if @is_open {
    <Slip title="New survey" on.close={@is_open = false}><NameForm/></Slip>
  }
}

view NameForm() {
  var typed = ""
  var prices_in = saved.currency
  var problem: domain.Problem? = none
  live reading = admission.parse_site(@typed)

  action start() {
    skip if running

    match copy @reading {
      :refused(found) => @problem = found
      :name(site) => {
        // Another tab may save more while the question is up, and that needs a yes of its own.
        var has_started = safekeeping.start_over(site, @prices_in, none)
        while not has_started {
          at_stake = copy safekeeping.work
          if not await confirm_clearing(at_stake) { return }
          has_started = safekeeping.start_over(site, @prices_in, at_stake)
        }

        @is_open = false
      }
    }
  }

  <form on.submit={start()}>
    <label>
      "Your domain, spelled correctly"
      <NameField placeholder="example.com" text={edit @typed} on.input={@problem = none}/>
    </label>
    <small role="status" class.problem={@problem is not none}>
      if @problem is some(found) {
        {found.message()}
      } else if @reading is :name(site) {
        "The form will be for {site}"
      } else {
        "This is the name that you’ll say aloud."
      }
    </small>
    <label>
      "Prices in"
      <select value={edit @prices_in}>
        for choice in Currency.all { <option value={choice.name}>{choice.label}</option> }
      </select>
    </label>
    <footer>
      <button type="button" on.click={@is_open = false}>"Cancel"</button>
      <button class="primary">"Start"</button>
    </footer>
  </form>
}

pub fn confirm_clearing(work: safekeeping.Work) -> Bool {
  claim if result { dialog.confirm returned true }

  (which, listeners): (Text, Text) = match work {
    :readable(sheet) => ("of {sheet.survey.site}", wording.listeners(sheet.survey.strokes.size))
    :unreadable => ("that couldn’t be read", "its listeners")
  }

  await dialog.confirm(
    "Clear the survey {which}?",
    detail: "This removes {listeners}, and every price and tick. Undo won’t bring them back.",
    accept: "Clear it",
    decline: "Keep it",
    is_destructive: true,
  )
}
