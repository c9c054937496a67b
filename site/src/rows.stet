// Part A of the form: a ruled row for each spelling.
import icons { Icon }
import ./domain { Domain }
import ./saved
import ./strokes { Strokes }

pub view Rows() {
  <section aria-labelledby="part-a">
    <h2 id="part-a" class="caption part-title">"A · Spellings heard"</h2>
    <div class="ruled headings caption" aria-hidden="true">
      <span class="tick">"Buy"</span>
      <span class="fee">"A year"</span>
      <span class="tally">"Tap for each listener"</span>
    </div>
    <ul>
      <SiteRow/>
      for name in saved.form.variants.keys() { <VariantRow name={name}/> }
    </ul>
  </section>
}

view SiteRow() {
  <Row name={saved.form.site}><span class="ours caption">"Our name"</span></Row>
}

view VariantRow(name: Domain) {
  <Row name={name}>
    <span class="tick"></span>
    <span class="fee"></span>
  </Row>
}

// The children go in the row's margin.
view Row(name: Domain, children: view()) {
  live is_latest = saved.form.strokes.last() == name

  <li class="ruled" id={if @is_latest { "latest-row" } else { none }} tabindex="-1">
    children()
    <TallyButton name={name} is_latest={@is_latest}/>
  </li>
}

view TallyButton(name: Domain, is_latest: Bool) {
  live count = saved.form.count(name)

  <button
    class="plain tally"
    class.latest={is_latest}
    aria-label="Add a stroke to {name}"
    aria-description={@count.with_noun("listener", "listeners")}
    on.click={saved.add_stroke(name)}
  >
    <span class="name typed">{name}</span>
    <span class="marks"><Strokes count={@count} is_latest={is_latest}/></span>
    <span class="count typed">"{@count}"</span>
    <span class="plus"><Icon name={icons.plus}/></span>
  </button>
}
