// What the registrar charges for each ending: a ruled line for each, below Part A.
import ./endings
import ./margin { Cell, Margin }
import ./price_form { PriceForm }
import ./saved
import ./slip { Slip }
import ./survey { Price }

pub view PriceList() {
  <section aria-labelledby="price-list">
    <h2 id="price-list" class="caption part-title">"Price list"</h2>
    <ul>
      for ending in endings.listed(saved.form) {
        <Line ending={ending} price={saved.form.list_prices.get(ending)}/>
      }
    </ul>
  </section>
}

view Line(ending: Text, price: Price?) {
  var is_open = false
  live cell = Cell.of_price(price, saved.currency)

  <li>
    <button
      class="plain line"
      aria-label="List price of .{ending}"
      aria-description={@cell.description()}
      on.click={@is_open = true}
    >
      <span class="amount"><Margin cell={@cell}/></span>
      <span class="ending typed">".{ending}"</span>
    </button>
    if @is_open {
      <LineSlip ending={ending} price={price} on.close={@is_open = false}/>
    }
  </li>
}

view LineSlip(ending: Text, price: Price?, on.close) {
  // This is a var so that it stays as it was when the slip opened.
  var shown = price

  // A price that wasn't changed here isn't saved, since another tab may have changed it.
  fn save(entered: Price?) {
    if entered != @shown { saved.set_list_price(ending, entered) }
  }

  <Slip title="List price" on.close={on.close()}>
    <p class="slip-name typed">".{ending}"</p>
    <PriceForm shown={@shown} on.save={save(value)} on.close={on.close()}>
      <small class="aside">
        "This is the fee of every .{ending} name with no price of its own."
      </small>
    </PriceForm>
  </Slip>
}
