// The field notebook beside the tree: the count of the moths, and what each bird has caught.
import icons { Icon }
import extra/data_table { column }
import ../rules/colony { Tally }
import ./chart { Chart }
import ./display
import ./report { Hunter, Kind }
import ./results { Results }
import ./stage
import ./swatch

pub view Notebook(on.set_up_trial) {
  <div class="pages">
    <h1>"Moths on Painted Bark"</h1>
    <Sum tally={report.latest.tally}/>
    <Kinds kinds={report.latest.kinds}/>
    <button disabled={stage.is_trial_on} on.click={on.set_up_trial()}>
      <Icon name={icons.flask_conical}/>"Set up a field trial"
    </button>
    <Results entries={stage.results}/>
    <Chart history={report.latest.history}/>
    <Hunters hunters={report.latest.hunters}/>
  </div>
}

view Sum(tally: Tally) {
  <dl class="sum">
    <div><dt>"resting"</dt><dd>{tally.resting.with_commas()}</dd></div>
    <div><dt>"flying"</dt><dd>{tally.flying.with_commas()}</dd></div>
    <div><dt>"eaten"</dt><dd>{tally.eaten.with_commas()}</dd></div>
    <div><dt>"released"</dt><dd>{tally.released.with_commas()}</dd></div>
  </dl>
}

view Kinds(kinds: List<Kind>) {
  live columns = [
    column("pattern", "Pattern", sortable: false),
    column("trunk", "Trunk", sortable: false, numeric: true),
    column("alive", "Alive", sortable: false, numeric: true),
    column("eaten", "Eaten", sortable: false, numeric: true),
  ]
  live table = data_table.table(kinds, kind => kind.pattern.name, @columns)

  <data_table.Table table={@table} label="Moths of each pattern" cards={false} class="kinds">
    view cell(kind, field) {
      match field {
        "pattern" => <span><swatch.Wings pattern={kind.pattern}/>" {kind.pattern.label}"</span>
        "trunk" => "{kind.trunk}%"
        "alive" => "{kind.alive.with_commas()}"
        else => "{kind.eaten.with_commas()}"
      }
    }
  </data_table.Table>
}

view Hunters(hunters: List<Hunter>) {
  <section>
    <h2>"What each bird caught last"</h2>
    for hunter in hunters {
      <button
        class="plain hunter"
        aria-pressed={display.eyes == hunter.species}
        on.click={display.toggle_eyes(hunter.species)}
      >
        <span>{hunter.species.label}</span>
        <span class="catches">
          for age, pattern in hunter.catches key age { <swatch.Wings pattern={pattern}/> }
        </span>
        <span class="number">{hunter.caught.with_commas()}</span>
      </button>
    }
    <small class="muted">"Choose a bird to see through its eyes."</small>
  </section>
}
