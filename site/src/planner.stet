// Part C of the form: what a yearly budget would buy.
import locale
import ./budget { Basket }
import ./ranking
import ./saved
import ./survey { Price }

pub view Planner() {
  var limit: Price? = none
  live offers = ranking.offers(saved.form)
  live unpriced = @offers.count(offer => offer.fee is none)

  if @offers.any(offer => offer.fee is not none) {
    <section aria-labelledby="part-c">
      <h2 id="part-c" class="caption part-title">"C · On a budget"</h2>
      <label>
        "Most to spend a year, in {saved.currency.code}"
        <input class="typed" inputmode="decimal" autocomplete="off" value={edit @limit}/>
      </label>
      if @limit is some(limit) {
        <Suggestion basket={budget.best_basket(@offers, limit)} unpriced={@unpriced}/>
      } else {
        <p class="hint">"Enter an amount, to see which names catch the most listeners for it."</p>
      }
    </section>
  }
}

view Suggestion(basket: Basket, unpriced: Int) {
  live names = basket.names()
  live share = basket.share(saved.form)
  live is_ticked =
    saved.bill.names == @names.size and @names.all(name => saved.form.is_marked(name, :ticked))

  <div class="suggestion">
    if @names.is_empty() {
      <p>"That isn’t enough for any name that has a price."</p>
    } else {
      <p>
        "Buy {locale.list(@names)}, and reach "
        <b>"{@share}% for {saved.currency.format(basket.cost)} a year."</b>
      </p>
    }
    if unpriced > 0 {
      <p class="left-out">"Not considered: {unpriced} unpriced."</p>
    }
    if not @names.is_empty() {
      <button class="primary" disabled={@is_ticked} on.click={saved.tick_only(copy @names)}>
        if @is_ticked { "That’s what’s ticked" } else { "Tick only these" }
      </button>
    }
  </div>
}
