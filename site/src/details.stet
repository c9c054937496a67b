// The slip for one misspelling: its price, and whether someone else owns it.
import editing { Draft }
import ./respell { RespellForm }
import ./saved
import ./slip { Slip }
import ./survey { Variant, price_wanted }

pub view Details(name: Text, variant: Variant, on.close) {
  var is_respelling = false

  <Slip
    title={if @is_respelling { "Correct a row" } else { "Price and owner" }}
    on.close={on.close()}
  >
    <p class="slip-name typed">{name}</p>
    if @is_respelling {
      <RespellForm name={name} on.close={on.close()}/>
    } else {
      if saved.form.count(name) == 0 {
        <button class="link" on.click={saved.remove_if_empty(name)}>"Remove this empty row"</button>
      } else {
        <button class="link" on.click={@is_respelling = true}>"I mistyped this row"</button>
      }
      <TermsForm name={name} variant={variant} on.close={on.close()}/>
    }
  </Slip>
}

view TermsForm(name: Text, variant: Variant, on.close) {
  // This is a var so that it stays as it was when the slip opened.
  var shown = saved.Terms { price: variant.price, is_taken: variant.mark == :taken }
  var is_taken = @shown.is_taken

  // A draft can hold text that isn't a price, which lets Save say what's wanted.
  var price = Draft.of(@shown.price)
  var is_refused = false

  fn save() {
    @is_refused = @price.is_on() and @price.value() is none
    if @is_refused {
      Window.focus("price")
      return
    }

    saved.amend_terms(name, @shown, saved.Terms { price: @price.value(), is_taken: @is_taken })
    on.close()
  }

  <form on.submit={save()}>
    <label>
      "Price a year, in {saved.currency.code}"
      <input
        id="price"
        class="typed"
        inputmode="decimal"
        autofocus
        autocomplete="off"
        placeholder="Not known"
        aria-invalid={@is_refused}
        value={edit @price}
        on.input={@is_refused = false}
      />
    </label>
    if @is_refused { <small class="problem" role="alert">{price_wanted}</small> }
    <label><input type="checkbox" checked={edit @is_taken}/>"Owned by someone else"</label>
    <small class="aside">"Someone else’s name never counts as reaching the site."</small>
    <footer>
      <button type="button" on.click={on.close()}>"Cancel"</button>
      <button class="primary">"Save"</button>
    </footer>
  </form>
}
