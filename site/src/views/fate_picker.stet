import ../rules/family { Fate }

// Whether someone is living. `title` names them for a screen reader, and `number` tells this picker
// from others in the same form.
pub view FatePicker(fate: Fate, title: Str, number: Int, on.pick: Fate) {
  <div class="fates" role="radiogroup" aria-label="Survival of {title}">
    for choice in Fate.all {
      <label class="fate-{choice.name}">
        <input
          type="radio"
          name="fate-{number}"
          aria-label="{choice.label}: {title}"
          checked={fate == choice}
          on.change={on.pick(choice)}
        />
        {choice.label}
      </label>
    }
  </div>
}
