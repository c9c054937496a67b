// The things that are done once or twice in a survey.
import icons { Icon }
import widgets/floating
import widgets/menus
import widgets/toasts
import ./hand
import ./new_survey
import ./saved
import ./summary

pub view MoreMenu() {
  <menus.Menu
    aria-label="More"
    popup_class="more-menu"
    placement={floating.Placement { side: :top }}
  >
    view label() { <Icon name={icons.ellipsis}/> }
    <menus.MenuItem on.click={new_survey.open()}>"New survey…"</menus.MenuItem>
    <menus.MenuItem on.click={copy_summary()}>"Copy a summary"</menus.MenuItem>
    <menus.MenuItem on.click={print_form()}>"Print the form"</menus.MenuItem>
    <menus.CheckboxItem checked={hand.is_left} on.click={hand.switch()}>
      "Left-handed"
    </menus.CheckboxItem>
  </menus.Menu>
}

action copy_summary() {
  skip if running

  if await Clipboard.write(summary.write(saved.form, saved.currency)) {
    toasts.show("Copied. Paste it into a message.", kind: :success)
  } else {
    toasts.show("This browser wouldn’t copy it. Try printing the form.", kind: :error)
  }
}

action print_form() {
  skip if running

  // The menu has to be off the page first.
  await next_draw()
  Window.print()
}
