import notices { Notice, Notices }
import site
import widgets/dialog
import widgets/toasts
import ./entry { Entry }
import ./hand
import ./new_survey { NewSurvey }
import ./planner { Planner }
import ./price_list { PriceList }
import ./rows { Rows }
import ./safekeeping
import ./saved
import ./survey { price_wanted }
import ./totals { Totals }
import ./verdict { Verdict }

const config = site.Config { base: "./" }

// Whichever control starts a new survey, the answers that it may clear are those that got a yes.
claim before safekeeping.start_over(_, _, agreed) {
  if agreed is some(work) { new_survey.confirm_clearing(work) returned true }
}

view Page() {
  <main class="paper" class.left-handed={hand.is_left}>
    if safekeeping.is_ready { <Form/> } else { <header><Title/></header> }
    <NewSurvey/>
    <dialog.ConfirmDialog/>
    <toasts.ToastList/>
  </main>
}

view Form() {
  <div class="parts">
    // A new survey may have the same rows and lines, so the key closes any slip for the last one.
    <div key={safekeeping.identity}><Masthead/><Rows/><PriceList/></div>
    <div class="findings"><Verdict/><Planner/></div>
  </div>
  <footer class="foot">
    <Notices class="problem notices" show={FootNotice}/>
    <Notices status class="problem notices"/>
    if safekeeping.is_unsaved {
      <p class="problem unsaved" role="alert">
        "Your latest work isn’t saved on this device. Copy a summary before you leave."
      </p>
    }
    <Totals/>
    <Entry/>
  </footer>
}

// The budget is the only field whose entry gets a notice, which starts with its label.
view FootNotice(notice: Notice) {
  if notice.kind == :invalid {
    "{notice.text.cut(':').0}: " <span>{price_wanted}</span>
  } else {
    {notice.text}
  }
  " " <notices.Buttons notice={notice}/>
}

view Title() {
  <div class="title">
    <h1>"Domain Spelling Tally"</h1>
    <span class="caption">"Form DS-5"</span>
  </div>
}

view Masthead() {
  <header>
    <Title/>
    <p class="caption">"Say it aloud. Ask them to spell it back."</p>
    <p class="site typed">{saved.form.site}</p>
    if saved.is_sample {
      <p class="sample">
        <span class="stamp">"Sample"</span>
        <span>"These answers are made up."</span>
        <button class="primary" on.click={new_survey.open()}>"Start your own"</button>
      </p>
    }
    if safekeeping.is_unreadable {
      <p class="problem unreadable" role="alert">
        "Your saved survey couldn’t be read. Reload the page to try again, or start a new one."
      </p>
    }
  </header>
}
