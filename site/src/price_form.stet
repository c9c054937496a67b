// A slip's form for one yearly price, which may be left empty.
import editing { Draft }
import ./saved
import ./survey { Price, price_wanted }

// `list_price` is what applies if the field is left empty. The children go above the buttons.
pub view PriceForm(
  shown: Price?,
  list_price: Price? = none,
  children: view(),
  on.save: Price?,
  on.close,
) {
  // A draft can hold text that isn't a price, which lets Save say what's wanted.
  var price = Draft.of(shown)
  var is_refused = false

  fn save() {
    @is_refused = @price.is_on() and @price.value() is none
    if @is_refused {
      Window.focus("price")
      return
    }

    on.save(@price.value())
    on.close()
  }

  <form on.submit={save()}>
    <label>
      "Price a year, in {saved.currency.code}"
      <input
        id="price"
        class="typed"
        inputmode="decimal"
        autofocus
        autocomplete="off"
        placeholder={if list_price is none { "Not known" } else { none }}
        aria-describedby={if list_price is none { none } else { "list-price" }}
        aria-invalid={@is_refused}
        value={edit @price}
        on.input={@is_refused = false}
      />
    </label>
    if @is_refused { <small class="problem" role="alert">{price_wanted}</small> }
    if list_price is some(amount) {
      <small id="list-price">
        "Leave empty for the list price, {saved.currency.format(amount)}."
      </small>
    }
    children()
    <footer>
      <button type="button" on.click={on.close()}>"Cancel"</button>
      <button class="primary">"Save"</button>
    </footer>
  </form>
}
