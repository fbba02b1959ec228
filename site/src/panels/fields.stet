// What the typed fields share on the page. What each one takes is in editing/entries.stet.
import widgets/toasts
import ../editing/entries { Refusal }

// A phone shows its whole keyboard for this, since a length may have units.
pub view LengthField(label: Str, text: Str, on.enter: Text, ...input) {
  <label>
    "{label}"
    <input
      autocapitalize="off"
      autocomplete="off"
      spellcheck="false"
      value={text}
      on.change={on.enter(value)}
      ...
    />
  </label>
}

// A phone shows its number pad for this.
pub view NumberField(label: Str, text: Str, on.enter: Text, ...input) {
  <label>"{label}" <input inputmode="numeric" value={text} on.change={on.enter(value)} .../></label>
}

// Gives what was entered in a field, or else tells the person why it's refused and gives none.
pub fn accepted<T: Owned>(field: Str, entry: fn() -> T fails Refusal) -> T? {
  entry() catch Refusal(refusal) {
    toasts.show("{field}: {refusal.advice}", kind: :error)
    return none
  }
}

// This is for a site that can't shrink as far as was asked.
pub fn warn_of_leaving_site() {
  toasts.show("That would leave something off the site. Move it first.", kind: :warning)
}
