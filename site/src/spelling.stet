import ./proofreading

// A spelling, with its mistakes marked as a proofreader would.
pub view Spelling(name: Str, site: Str) {
  for i, piece in proofreading.mark_up(name, site) key i {
    match piece {
      :right(letter) => "{letter}"
      :wrong(letter) => <span class="wrong">{letter}</span>
      :gap => <span class="gap"></span>
    }
  }
}
