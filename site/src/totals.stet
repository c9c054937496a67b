// How many listeners would have reached the site, and how much of that the ticks bring.
import ./reach { Reach }
import ./saved
import ./wording

pub view Totals() {
  live split = saved.split
  live listeners = @split.listeners()

  <section aria-label="Totals">
    <div class="headline">
      <div>
        <h2 class="caption">"Would reach the site"</h2>
        <p class="reached">{wording.reached(@split)}</p>
      </div>
      if @listeners > 0 {
        <p class="share typed">
          if @split.caught > 0 {
            <span class="before">"{@split.share_with_no_ticks()}% → "</span>
          }
          "{@split.share()}%"
        </p>
      }
    </div>
    <div class="breakdown">
      <Bar split={@split}/>
      <p class="bill">{wording.bill(saved.bill, @split.caught, saved.currency)}</p>
    </div>
  </section>
}

table Part | label: Str {
  right    | "right"
  ours     | "already ours"
  caught   | "caught"
  lost     | "lost"
  taken    | "someone else’s"
}

fn size_of(part: Part, split: Reach) -> Int {
  match part {
    :right => split.right
    :ours => split.ours
    :caught => split.caught
    :lost => split.lost
    :taken => split.taken
  }
}

view Bar(split: Reach) {
  // A name of ours has its part even if nobody has spelled it.
  live has_ours = saved.form.variants.any((_, variant) => variant.mark == :ours)
  live parts = Part.all.filter(part => part != :ours or @has_ours)

  <div class="bar" aria-hidden="true">
    for part in @parts {
      <span class="fill-{part.name}" style.flex-grow="{size_of(part, split)}"></span>
    }
  </div>
  <p class="legend">
    for part in @parts {
      <span><i class="fill-{part.name}"></i>"{size_of(part, split)} {part.label}"</span>
    }
  </p>
}
