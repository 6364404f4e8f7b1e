pub view LifeFields(born: Str, died: Str, on.born: Text, on.died: Text) {
  <div class="pair">
    <label>
      "Born"
      <input
        inputmode="numeric"
        placeholder="Year, if known"
        value={born}
        on.input={on.born(value)}
      />
    </label>
    <label>
      "Died"
      <input
        inputmode="numeric"
        placeholder="Year, if known"
        value={died}
        on.input={on.died(value)}
      />
    </label>
  </div>
}
