// The things that are done once or twice in a survey.
import icons { Icon }
import widgets/floating
import widgets/menus
import ./new_survey

pub view MoreMenu() {
  <menus.Menu
    aria-label="More"
    popup_class="more-menu"
    placement={floating.Placement { side: :top }}
  >
    view label() { <Icon name={icons.ellipsis}/> }
    <menus.MenuItem on.click={new_survey.open()}>"New survey…"</menus.MenuItem>
  </menus.Menu>
}
