// A field for a domain name. Misspellings are the whole point, so the phone mustn't correct them.
pub view NameField(edit text: Text, ...input) {
  <input
    class="typed"
    inputmode="url"
    enterkeyhint="done"
    autocapitalize="none"
    autocomplete="off"
    autocorrect="off"
    spellcheck="false"
    value={edit @text}
    ...
  />
}
