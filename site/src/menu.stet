// The things that are done once or twice in a survey.
import icons { Icon }
import widgets/floating
import widgets/menus
import ./new_survey
import ./saved

pub view MoreMenu() {
  <menus.Menu
    aria-label="More"
    popup_class="more-menu"
    placement={floating.Placement { side: :top }}
  >
    view label() { <Icon name={icons.ellipsis}/> }
    <menus.MenuItem on.click={new_survey.open()}>"New survey…"</menus.MenuItem>
    <menus.CheckboxItem checked={saved.is_left_handed} on.click={saved.switch_hands()}>
      "Left-handed"
    </menus.CheckboxItem>
  </menus.Menu>
}
