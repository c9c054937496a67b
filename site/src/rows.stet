// Part A of the form: a ruled row for each spelling.
import icons { Icon }
import ./details { Details }
import ./margin { Cell, Margin }
import ./saved
import ./spelling { Spelling }
import ./strokes { Strokes }
import ./survey { Mark, Variant }
import ./wording

pub view Rows() {
  <section aria-labelledby="part-a">
    <h2 id="part-a" class="caption part-title">"A · Spellings heard"</h2>
    <div class="ruled headings caption" aria-hidden="true">
      <span class="tick">"Buy"</span>
      <span class="fee">"A year"</span>
      <span class="tally">"Tap for each listener"</span>
    </div>
    <ul>
      <SiteRow/>
      for name, variant in saved.form.variants { <VariantRow name={name} variant={variant}/> }
    </ul>
    if saved.form.variants.is_empty() {
      <p class="hint">
        "Keep the screen to yourself. "
        "When someone spells the name another way, type it below, and it gets a row."
      </p>
    }
  </section>
}

view SiteRow() {
  <Row name={saved.form.site}><span class="site-cell caption">"Our name"</span></Row>
}

view VariantRow(name: Text, variant: Variant) {
  <Row name={name}>
    <TickBox name={name} mark={variant.mark}/>
    <FeeButton name={name} variant={variant}/>
  </Row>
}

// The children go in the row's margin.
view Row(name: Text, children: view()) {
  live is_latest = saved.form.strokes.last() == name

  <li class="ruled" id={if @is_latest { "latest-row" } else { none }} tabindex="-1">
    children()
    <TallyButton name={name} is_latest={@is_latest}/>
  </li>
}

view TallyButton(name: Text, is_latest: Bool) {
  live count = saved.form.count(name)

  <button
    class="plain tally"
    class.latest={is_latest}
    aria-label="Add a stroke to {name}"
    aria-description={wording.listeners(@count)}
    on.click={saved.add_stroke(name)}
  >
    <span class="name typed"><Spelling name={name} site={saved.form.site}/></span>
    <span class="marks"><Strokes count={@count} is_latest={is_latest}/></span>
    <span class="count typed">"{@count}"</span>
    <span class="plus"><Icon name={icons.plus}/></span>
  </button>
}

view TickBox(name: Text, mark: Mark) {
  <label class="tick">
    <input
      type="checkbox"
      aria-label="Buy {name}"
      checked={mark == :ticked}
      disabled={mark.has_owner}
      on.change={saved.set_ticked(name, checked)}
    />
    <svg viewBox="0 0 32 32" aria-hidden="true">
      <rect x="5" y="7" width="20" height="20"/>
      if mark == :ticked { <path class="pen" d="M9 16 l6 7 Q20 11 30 3"/> }
      if mark.has_owner { <path d="M5 27 L25 7"/> }
    </svg>
  </label>
}

view FeeButton(name: Text, variant: Variant) {
  var is_open = false

  // The fee is a live value of its own, so that a tap doesn't format every row's fee again.
  live fee = saved.form.fee(name)
  live cell = Cell.of_row(variant, @fee, saved.currency)

  <button
    class="plain fee"
    class.is-ours={variant.mark == :ours}
    class.long={@cell.text.char_count() > 7}
    aria-label="Price and owner of {name}"
    aria-description={@cell.description()}
    on.click={@is_open = true}
  >
    <Margin cell={@cell}/>
  </button>
  if @is_open {
    <Details name={name} variant={variant} on.close={@is_open = false}/>
  }
}
