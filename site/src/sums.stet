// How the tiles, cut pieces and joints add up to the wall.
import ../../share/line { Line }
import ../../share/tiling { Term, Tiling }

pub view Sums(laid: Tiling) {
  live courses = laid.courses()

  <section>
    <h2>"How it adds up"</h2>
    <dl class="sums">
      for i, course in @courses key i {
        <Sum label={course_name(i, @courses.size)} line={course}/>
      }
      <Sum label="Floor to top" line={laid.up}/>
    </dl>
  </section>
}

table course_name(index: Int, count: Int) -> Str {
  _ | 1 => "Every row"
  0 | _ => "Rows 1, 3, 5…"
  _ | _ => "Rows 2, 4, 6…"
}

view Sum(label: Str, line: Line) {
  live terms = tiling.terms(line)

  <div>
    <dt>{label}</dt>
    <dd>
      for i, term in @terms key i {
        if i > 0 { " + " }
        <span class="term {term.kind.name}">{describe(term)}</span>
      }
      " "
      <strong>"= {@terms.sum(term => term.count * term.size)} mm"</strong>
    </dd>
  </div>
}

fn describe(term: Term) -> Text {
  noun = match term.kind {
    :whole => "tile"
    :cut => "cut"
    :joint => "joint"
  }

  if term.count == 1 { "{term.size} {noun}" } else { "{term.count} × {term.size} {noun}s" }
}
