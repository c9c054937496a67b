// The slip for one misspelling: its price, and whether someone else owns it.
import ./domain { Domain }
import ./saved
import ./slip { Slip }
import ./survey { Price, Variant }

pub view Details(name: Domain, variant: Variant, on.close) {
  <Slip title="Price and owner" on.close={on.close()}>
    <p class="slip-name typed">{name}</p>
    <TermsForm name={name} variant={variant} on.close={on.close()}/>
  </Slip>
}

view TermsForm(name: Domain, variant: Variant, on.close) {
  var price: Price? = variant.price
  var is_taken = variant.mark == :taken

  fn save() {
    saved.set_terms(name, @price, @is_taken)
    on.close()
  }

  <form on.submit={save()}>
    <label>
      "Price a year, in {saved.currency.code}"
      <input
        class="typed"
        inputmode="decimal"
        autocomplete="off"
        placeholder="Not known"
        value={edit @price}
      />
    </label>
    <label><input type="checkbox" checked={edit @is_taken}/>"Owned by someone else"</label>
    <small>"Someone else’s name never counts as reaching the site."</small>
    <footer>
      <button type="button" on.click={on.close()}>"Cancel"</button>
      <button class="primary">"Save"</button>
    </footer>
  </form>
}
