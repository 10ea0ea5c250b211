import ../rules/desk { Target }

// A number that's set in the middle of a sentence, as in "Each lesson holds 10 sentences".
pub view TargetField(before: Str, after: Str, target: Target, on.change: Target) {
  <label class="target">
    <span>{before}</span>
    <input
      type="number"
      min="1"
      max="999"
      aria-label={before}
      value={target}
      on.change={on.change(value)}
    />
    <span>{after}</span>
  </label>
}
