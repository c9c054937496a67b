// The slip for one misspelling: its price, and who owns it.
import ./price_form { PriceForm }
import ./respell { RespellForm }
import ./saved
import ./slip { Slip }
import ./survey { Owner, Price, Variant }

pub view Details(name: Text, variant: Variant, on.close) {
  var is_respelling = false

  <Slip
    title={if @is_respelling { "Correct a row" } else { "Price and owner" }}
    on.close={on.close()}
  >
    <p class="slip-name typed">{name}</p>
    if @is_respelling {
      <RespellForm name={name} on.close={on.close()}/>
    } else {
      if saved.form.count(name) == 0 {
        <button class="link" on.click={saved.remove_if_empty(name)}>"Remove this empty row"</button>
      } else {
        <button class="link" on.click={@is_respelling = true}>"I mistyped this row"</button>
      }
      <TermsForm name={name} variant={variant} on.close={on.close()}/>
    }
  </Slip>
}

const owner_choices: List<(Owner, Text)> = [
  (:open, "Nobody yet"),
  (:ours, "Already ours"),
  (:taken, "Owned by someone else"),
]

view TermsForm(name: Text, variant: Variant, on.close) {
  // This is a var so that it stays as it was when the slip opened.
  var shown = saved.Terms { price: variant.price, owner: variant.mark.owner() }
  var owner = @shown.owner

  fn save(price: Price?) {
    saved.amend_terms(name, @shown, saved.Terms { price, owner: @owner })
  }

  <PriceForm
    shown={@shown.price}
    list_price={saved.form.list_price(name)}
    on.save={save(value)}
    on.close={on.close()}
  >
    <div class="owners" role="radiogroup" aria-label="Owner">
      for (choice, label) in owner_choices key choice {
        <label>
          <input type="radio" name="owner" checked={@owner == choice} on.change={@owner = choice}/>
          {label}
        </label>
      }
    </div>
    <small class="aside">
      "A name of ours always reaches the site, and someone else’s never does."
    </small>
  </PriceForm>
}
