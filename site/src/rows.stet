// Part A of the form: a ruled row for each spelling.
import icons { Icon }
import ./domain { Domain }
import ./saved
import ./strokes { Strokes }
import ./survey { Variant }
import ./wording

pub view Rows() {
  <section aria-labelledby="part-a">
    <h2 id="part-a" class="caption part-title">"A · Spellings heard"</h2>
    <div class="ruled headings caption" aria-hidden="true">
      <span class="tick">"Buy"</span>
      <span class="fee">"A year"</span>
      <span class="tally">"Tap for each listener"</span>
    </div>
    <ul>
      <SiteRow/>
      for name, variant in saved.form.variants { <VariantRow name={name} variant={variant}/> }
    </ul>
  </section>
}

view SiteRow() {
  <Row name={saved.form.site}><span class="ours caption">"Our name"</span></Row>
}

view VariantRow(name: Domain, variant: Variant) {
  <Row name={name}>
    <label class="tick">
      <input
        type="checkbox"
        aria-label="Buy {name}"
        checked={variant.mark == :ticked}
        disabled={variant.mark == :taken}
        on.change={saved.set_ticked(name, checked)}
      />
      <svg viewBox="0 0 32 32" aria-hidden="true">
        <rect x="5" y="7" width="20" height="20"/>
        if variant.mark == :ticked { <path class="pen" d="M9 16 l6 7 Q20 11 30 3"/> }
        if variant.mark == :taken { <path d="M5 27 L25 7"/> }
      </svg>
    </label>
    <span class="fee"></span>
  </Row>
}

// The children go in the row's margin.
view Row(name: Domain, children: view()) {
  live is_latest = saved.form.strokes.last() == name

  <li class="ruled" id={if @is_latest { "latest-row" } else { none }} tabindex="-1">
    children()
    <TallyButton name={name} is_latest={@is_latest}/>
  </li>
}

view TallyButton(name: Domain, is_latest: Bool) {
  live count = saved.form.count(name)

  <button
    class="plain tally"
    class.latest={is_latest}
    aria-label="Add a stroke to {name}"
    aria-description={wording.listeners(@count)}
    on.click={saved.add_stroke(name)}
  >
    <span class="name typed">{name}</span>
    <span class="marks"><Strokes count={@count} is_latest={is_latest}/></span>
    <span class="count typed">"{@count}"</span>
    <span class="plus"><Icon name={icons.plus}/></span>
  </button>
}
