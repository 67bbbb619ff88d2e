// A small sample of a pattern, as a blob of paint or as a moth.
import ../rules/camouflage { Pattern }

pub view Blob(pattern: Pattern) { <span class="blob {pattern.name}"></span> }

pub view Wings(pattern: Pattern) {
  <span class="wings {pattern.name}" role="img" aria-label="{pattern.label} moth"></span>
}
