// Follows a test through its code without running it, and reports on each check that it meets.
//
// The tracer works like an interpreter whose values say where they came from. What it can't follow
// becomes an unknown value or a doubt, so a gap here makes a test uncertain and not hollow. Start
// with things.stet, for the values, and runner.stet, which takes a test from setup to teardown.
part state
part things
part slots
part statements
part expressions
part calls
part library
part checks
part comparisons
part echoes
part branches
part loops
part items
part displays
part values
part layouts
part deferred
part handlers
part contexts
part helpers
part classes
part assertions
part runner
part heirs
part decorators
part setup
part fixtures
part pauses
part variants
part mocks
part patches
part paths
part replacements
part read_backs
part modules

import /src/bindings
import /src/constants { Value }
import /src/discovery { Test }
import /src/exceptions
import /src/grading { Basis, Catching, Check, Finding }
import /src/known
import /src/names
import /src/outline { Outline }
import /src/project { Project }
import /src/roster { Roster, Signs, has_test_name }
import /src/selections { Selection }
import /src/standard
import /src/syntax { Node, Place }
import /src/views

// Follows the top level of a file, ready for its tests.
pub fn Tracer.new(project: Frozen<Project>, roster: Frozen<Roster>, file: Size) -> Tracer {
  var tracer = Tracer {
    project,
    roster,
    file,
    stack: Stack { frame: Frame { scope: all_modules } },
  }

  _ = tracer.make(:scope(none), project.files[file].tree.root)
  tracer.test_file.replaced_classes = discovery.replaced_classes(project.files[file].tree.root)
  tracer.enter(file)
  tracer.test_file.only_read =
    tracer.displays_named(bindings.only_read_in(project.files[file].tree.root))
  tracer
}

// Gets ready to run tests as a runner does that finds them in this file.
fn Tracer.enter(edit self, file: Size) {
  @stack.frame.scope = @load(file)
  @test_file.fixture_modules.clear()
  for source in [file] + @project.conftests(file) {
    var holders = List<Holder>()
    @add_fixture_module(edit holders, source, [])
    @test_file.fixture_modules.push(holders)
  }
}

// Notes that other tests may have changed the things from `first` on, since their order isn't
// known.
fn Tracer.share(edit self, first: Id) {
  for id in first..@things.size {
    thing = copy @things[id]
    if thing.shape.is_mutable() { @touch(id, unknown(thing.node)) }
  }

  @real_code.activity += 1

  // What these lead to has to be worked out again, now that more is defined.
  for id in first..@things.size {
    if @things[id].shape is :function(_) | :class(_) and @things[id].touched is not none {
      @things[id].edit_value(thing => thing.touched = none)
    }
  }

  own = @instance?.id else return
  for slot, id in copy @state.slots {
    if slot.0 == own and id >= first and @is_scalar(id) {
      @state.slots[slot] = @make_opaque(@things[id].trace.blurred(@things[id].node))
    }
  }
}
