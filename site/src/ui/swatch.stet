// A small sample of a pattern, as a blob of paint or as a moth.
import ../rules/camouflage { Pattern }
import ../rules/plan { Batch }

pub view Blob(pattern: Pattern) { <span class="blob {pattern.name}"></span> }

pub view Wings(pattern: Pattern) {
  <span class="wings {pattern.name}" role="img" aria-label="{pattern.label} moth"></span>
}

// So many moths of one pattern, as in "300 soot".
pub view Moths(batch: Batch) {
  <span class="batch">
    <span class="wings {batch.pattern.name}"></span>
    "{batch.count.with_commas()} {batch.pattern.name}"
  </span>
}
