// The notebook's list of the last trials.
import ../rules/camouflage { Pattern }
import ../rules/journal { Entry, Sketch, sketch_columns, sketch_rows }
import ./swatch

pub view Results(entries: List<Entry>) {
  if entries.is_empty() { return }

  <ol class="results" aria-label="The last trials">
    for age, entry in entries key age {
      <li>
        <Picture sketch={entry.sketch}/>
        <div>
          <p>
            <strong>{entry.outcome.headline()}</strong>
            <small class="muted">"Luck {entry.outcome.luck}"</small>
          </p>
          for score in [entry.outcome.first, entry.outcome.second] key score.batch.pattern {
            <p><swatch.Moths batch={score.batch}/><span>"{score.percent()}% survived"</span></p>
          }
        </div>
      </li>
    }
  </ol>
}

view Picture(sketch: Sketch) {
  <svg
    viewBox="0 0 {sketch_columns} {sketch_rows}"
    shape-rendering="crispEdges"
    role="img"
    aria-label="The painting as it was"
  >
    for pattern in Pattern.all {
      <path class={pattern.name} d={outline(sketch.patterns, sketch_columns, pattern)}/>
    }
  </svg>
}

// A path with a rectangle for each run of a pattern along a row.
fn outline(cells: [Pattern], columns: Int, pattern: Pattern) -> Text {
  var path = "", run = 0
  for k, cell in cells {
    if cell != pattern { continue }

    run += 1
    if (k + 1) % columns == 0 or cells[k + 1] != pattern {
      path.add("M{k % columns + 1} {k / columns}h-{run}v1h{run}z")
      run = 0
    }
  }

  path
}

expect outline([:soot, :clay, :soot, :soot, :soot, :clay], 3, :soot)
  == "M1 0h-1v1h1zM3 0h-1v1h1zM2 1h-2v1h2z"
