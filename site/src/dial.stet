import ./rules/timber { Percent }

// A slider with its name on one side, and a reading such as "40% wet" on the other.
pub view Dial(label: Str, unit: Str, percent: Percent, on.turn: Percent) {
  <label class="dial">
    {label}
    <input
      type="range"
      aria-label={label}
      min="0"
      max="100"
      value={percent}
      on.input={on.turn(value)}
    />
    <span>"{percent}% {unit}"</span>
  </label>
}
