// A chart of how the colony's patterns have changed from one night to the next.
import ../rules/camouflage { Pattern }

// The corners of the area that a pattern and those listed after it fill, in a square 100 wide.
// Each area is drawn over the one before, which leaves a band of each showing.
fn area(history: [List<Int>], pattern: Pattern) -> Text {
  gaps = max(history.size - 1, 1)
  var corners = "0,100"
  for k in 0..=gaps {
    census = history[min(k, history.size - 1)]
    above = F64(census[..Int(pattern)].sum()) / F64(max(census.sum(), 1))
    corners.add(" {k * 100 / gaps},{(above * 100.0).to_fixed(1)}")
  }

  "{corners} 100,100"
}

expect area([[1, 1, 2, 0, 0, 0]], :lichen) == "0,100 0,50.0 100,50.0 100,100"

expect area([[3, 0, 0, 1, 0, 0], [2, 0, 0, 2, 0, 0], [0, 0, 0, 4, 0, 0]], :soot)
  == "0,100 0,75.0 50,50.0 100,0.0 100,100"

pub view Chart(history: List<List<Int>>) {
  if history.is_empty() { return }

  <section>
    <h2>"The moths, night by night"</h2>
    <svg
      viewBox="0 0 100 100"
      preserveAspectRatio="none"
      role="img"
      aria-label="Each pattern's share of the moths"
    >
      for pattern in Pattern.all {
        <polygon class={pattern.name} points={area(history, pattern)}/>
      }
    </svg>
    <small class="muted">
      <span>
        if history.size == 1 {
          "At the start"
        } else {
          "{(history.size - 1).with_noun("night", "nights")} ago"
        }
      </span>
      if history.size > 1 { <span>"Last dusk"</span> }
    </small>
  </section>
}
