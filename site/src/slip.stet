// A slip of paper that comes up from the foot of the screen, within a thumb's reach.
import widgets/dialog

// People tap outside it to put the keyboard away, so that mustn't close it.
pub view Slip(title: Str, on.close, children: view()) {
  <dialog.AlertDialog role="dialog" class="slip" aria-label={title} on.close={on.close()}>
    <h2 class="caption">{title}</h2>
    children()
  </dialog.AlertDialog>
}
