// The parts that are being saved or removed. The answer that a part is waiting for will close its
// form, so nothing more may be put in that.
import runs
import widgets/toasts
import ../../share/plan { Part }

pub helper awaited_parts() {
  var parts: List<Part> = []

  pub fn has(part: Part) -> Bool { @parts.has(part) }

  // If the part isn't free, this tells the person why.
  pub fn check_free(part: Part) -> Bool {
    if not has(part) { return true }
    toasts.show("Your last change to that is still being saved.")
    false
  }

  // The part is awaited for as long as the result is kept.
  pub fn hold(part: Part) -> runs.OnExit {
    @parts.push(part)
    on_exit(() => if @parts.find(part) is some(i) { _ = @parts.remove(i) })
  }
}
