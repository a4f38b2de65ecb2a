// Looks for a check in the teardown of a subclass in another file. Nothing else there counts.
part of tracer

// The tracers for one file's tests that have gone on to load another file, by that file.
pub type Elsewhere = Map<Size, Tracer>

// Returns a class and its subclasses, in the files that are loaded.
fn Tracer.heirs_of(self, class: Id) -> List<Id> {
  @modules.classes.filter(id => id == class or @class_of(id).ancestors.has(class))
}

// Returns where such a teardown may check something after a test, which is a method of `class`.
fn Tracer.teardown_elsewhere(self, function: Id, class: Id, edit elsewhere: Elsewhere) -> Place? {
  var bases = @heirs_of(class).map(id => @things[id].node), seen = Set<Size>()
  while bases.pop() is some(base) {
    for file in @roster.files_extending(base) {
      if not seen.add(file) { continue }
      if not elsewhere.has(file) { elsewhere[file] = @moved_to(file) }
      there = elsewhere.get(file) else panic("it was just added")
      for heir in there.heirs_of(class) {
        if there.things[heir].node.place.file != file { continue }
        bases.push(there.things[heir].node)
        if there.teardown_check_in(function, class, heir) is some(place) { return place }
      }
    }
  }

  none
}

fn Tracer.moved_to(self, file: Size) -> Tracer {
  var moved = copy self
  moved.enter(file)
  moved
}

fn Tracer.teardown_check_in(self, id: Id, class: Id, heir: Id) -> Place? {
  if not @runs_test(heir, class, @things[id].node.text) { return none }
  @examine_in(id, heir).teardown_check
}
