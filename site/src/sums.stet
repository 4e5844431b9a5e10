// How the tiles, cut pieces, joints and openings add up to the wall.
import ../../share/tiling { Term, Tiling }
import ../../share/ways { Way }

pub view Sums(laid: Tiling) {
  <section>
    <h2>"How it adds up"</h2>
    <dl class="sums">
      for i, way in ways.across(laid) key i { <Sum label={name_of(laid, way)} way={way}/> }
      <Sum label="Floor to top" way={ways.floor_to_top(laid)}/>
    </dl>
  </section>
}

// One sum may stand for both courses, or for two windows that are one above the other.
fn name_of(laid: Tiling, way: Way) -> Text {
  spans = way.spans()
  alike = ways.all(laid, :sideways).filter(other => other.spans() == spans)
  rows = if laid.courses().all(course => alike.any(other => other.line == course)) {
    none
  } else {
    some(if way.line == laid.courses()[0] { "1, 3, 5…" } else { "2, 4, 6…" })
  }

  if laid.openings.is_empty() {
    return rows.map(numbers => "Rows {numbers}") else "Every row"
  }

  titles = laid.openings
    .filter(opening => alike.any(other => other.openings.has(opening)))
    .map(opening => opening.title())

  place = if titles.is_empty() { "Clear of openings" } else { "Across {titles.join(" and ")}" }
  rows.map(numbers => "{place}, rows {numbers}") else place
}

view Sum(label: Str, way: Way) {
  live terms = tiling.terms(way)

  <div>
    <dt>{label}</dt>
    <dd>
      for i, term in @terms key i {
        if i > 0 { " + " }
        <span class="term {term.kind.name}">{describe(term)}</span>
      }
      " "
      <strong>"= {@terms.sum(term => term.count * term.size)} mm"</strong>
    </dd>
  </div>
}

fn describe(term: Term) -> Text {
  noun = match term.kind {
    :whole => "tile"
    :cut => "cut"
    :joint => "joint"
    :window => "window"
    :door => "door"
  }

  if term.count == 1 { "{term.size} {noun}" } else { "{term.count} × {term.size} {noun}s" }
}
