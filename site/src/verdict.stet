// Part B of the form: which misspellings are worth their fee.
import extra/data_table
import ./ranking { Offer, Step }
import ./saved
import ./wording

pub view Verdict() {
  live steps = ranking.steps(saved.form)

  <section aria-labelledby="part-b">
    <h2 id="part-b" class="caption part-title">"B · Worth the fee?"</h2>
    if @steps.is_empty() {
      <p class="hint">
        "There’s nothing to buy yet. Misspellings that you could register will be ranked here."
      </p>
    } else {
      <p class="hint">
        "Best value first. The totals are for buying every name down to that line."
      </p>
      <Ranking steps={@steps}/>
    }
    if saved.split.taken > 0 { <p class="hint ceiling">{wording.ceiling(saved.split)}</p> }
  </section>
}

view Ranking(steps: List<Step>) {
  // Running totals only make sense in one order, so no column can be sorted.
  live columns = [
    data_table.column("offer.name", "Name", sortable: false, cell_class: "wrap"),
    data_table.column("cost", "Total fee", sortable: false),
    data_table.column("percent_reached", "Reach", sortable: false),
  ]

  // One page holds every name, since paper has no button for the next.
  live query = data_table.Query { page_size: steps.size }
  live table = data_table.table(steps, step => step.offer.name, @columns, @query)

  <data_table.Table table={@table} label="Names by value" cards={false} class="ranking">
    view cell(step, field) {
      match field {
        "cost" => <span class="cost typed">
          {step.cost.map(cost => saved.currency.format(cost)) else "?"}
        </span>
        "percent_reached" => <Share percent={step.percent_reached}/>
        else => {
          <span class="offer typed" class.ticked={saved.form.is_marked(step.offer.name, :ticked)}>
            {step.offer.name}
          </span>
          <small>{value_for_money(step.offer)}</small>
        }
      }
    }
  </data_table.Table>
}

view Share(percent: Int) {
  <b class="typed">"{percent}%"</b>
  <span class="gauge"><span style.width="{percent}%"></span></span>
}

fn value_for_money(offer: Offer) -> Text {
  gain = "+{wording.listeners(offer.listeners)}"
  rate = offer.fee_per_listener() else return "{gain}, no price yet"
  "{gain} at {saved.currency.format(rate)} each"
}
