// The steps of an undo that have been blocked, filed under what they're waiting for. Each is tried
// again as soon as that happens, before an older step can take its name or remove its folder.
import ./tree { NodeId, Place }

pub type Event =
  | name_freed(Place)
  // The folder has come back, or something has left it.
  | folder_changed(NodeId)

// A step is known by its index in a list that has the newest first.
pub type Waiting { blocked: Map<Event, Heap<Size>> = Map(), ready: Heap<Size> = Heap() }

pub fn Waiting.new() -> Waiting { Waiting {} }

fn is_newer(first: Size, second: Size) -> Bool { first < second }

pub fn Waiting.add(edit self, step: Size, event: Event) {
  @blocked.get_or_insert(event, Heap()).push(step, is_newer)
}

// Makes ready the steps that were waiting for an event, if they're still due.
pub fn Waiting.wake(edit self, event: Event, is_due: fn(Size) -> Bool) {
  edit steps = @blocked.get(event) else return
  while steps.pop(is_newer) is some(step) {
    if not is_due(step) { continue }
    @ready.push(step, is_newer)

    // Only one can have the name. Waking the rest each time it's freed would take quadratic time.
    if event is :name_freed(_) { return }
  }
}

// Returns the newest step that's ready.
pub fn Waiting.next(edit self) -> Size? { @ready.pop(is_newer) }
