// The requests that a part's form makes. The part is held until the answer comes, and its form is
// closed if that's a success.
import calls { Edit }
import ../../share/plan { Part }
import ./sketch { sketch }

type Request<T> = add(T) | change(Edit<T>) | remove

// These are handlers because the page can't tell that a closure saves only once. It would then warn
// of a lost change after a reload, even if that had been saved.
pub helper part_requests<T: Owned + Copy>(
  part: Part,
  sketch: sketch,
  on.add: T,
  on.change: Edit<T>,
  on.remove,
) {
  pub fn add(entered: T) { await send(:add(entered)) }
  pub fn change(entered: Edit<T>) { await send(:change(entered)) }
  pub fn remove() { await send(:remove) }

  fn send(request: Request<T>) {
    _held = sketch.hold(part)
    match request {
      :add(entered) => await on.add(entered)
      :change(entered) => await on.change(entered)
      :remove => await on.remove()
    }

    sketch.close(part)
  }
}
