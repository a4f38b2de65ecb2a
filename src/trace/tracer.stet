// Follows a test through its code without running it, and reports on each check that it meets.
//
// The tracer works like an interpreter whose values say where they came from. What it can't follow
// becomes an unknown value or a doubt, so a gap here makes a test uncertain and not hollow. Start
// with things.stet, for the values, and runner.stet, which takes a test from setup to teardown.

// What the tracer keeps.
part state   // all that it knows, and what outlasts a load, a yield or a loop
part things  // values, and the traces that say where they came from
part slots   // variables, attributes and hidden slots

// From a test's definition to its findings.
part runner      // which classes run a test, and its body
part decorators  // decorators and marks
part setup       // the order of setup and teardown
part fixtures    // which fixture a name asks for
part variants    // marks and setup that are only there on some ways through a file
part heirs       // teardowns in other files
part checks      // each check's finding, and the words of its evidence
part assertions  // unittest's assertions

// Python's own constructs.
part modules      // imports
part statements   // assignments, and which part follows any other statement
part expressions  // names, attributes and operators, and which part follows the rest
part comparisons  // comparisons, and values that are the same or alike
part echoes       // self-comparisons by a difference, or by `all`
part branches     // `if`, `match`, `and` and `or`, and how two ways meet
part loops        // loops and comprehensions
part handlers     // `try` and `raise`
part contexts     // `with` blocks and expected exceptions
part calls        // calls, and which part follows each kind
part helpers      // functions whose source was read
part library      // the standard library
part classes      // classes, and the test's `self`
part deferred     // generator expressions and coroutines
part pauses       // the `yield` of a fixture or a `contextmanager`

// Values that are written out.
part displays  // tuples, lists, sets and dicts
part values    // a thing as one of Python's constants
part items     // conditions on the constants that a loop or a table goes through
part layouts   // the parts of a value that has something real in it

// What a test puts in the place of real code.
part mocks         // their scripts and their calls
part patches       // how a stand-in is put in place, and for how long
part paths         // mocks that are reached through something real
part replacements  // functions and fakes that are written by hand
part read_backs    // settings and resets that the test reads straight back

import /src/bindings
import /src/constants { Value }
import /src/discovery { Test }
import /src/exceptions
import /src/grading { Basis, Catching, Check, Finding }
import /src/known
import /src/names
import /src/outline { Outline }
import /src/project { Project }
import /src/roster { Roster, Signs, has_test_name }
import /src/selections { Selection }
import /src/standard
import /src/syntax { Node, Place }
import /src/views

// Follows the top level of a file, ready for its tests.
pub fn Tracer.new(project: Frozen<Project>, roster: Frozen<Roster>, file: Size) -> Tracer {
  var tracer = Tracer {
    project,
    roster,
    file,
    stack: Stack { frame: Frame { scope: all_modules } },
  }

  _ = tracer.make(:scope(none), project.files[file].tree.root)
  tracer.test_file.replaced_classes = discovery.replaced_classes(project.files[file].tree.root)
  tracer.enter(file)
  tracer.test_file.only_read =
    tracer.displays_named(bindings.only_read_in(project.files[file].tree.root))
  tracer
}

// Gets ready to run tests as a runner does that finds them in this file.
fn Tracer.enter(edit self, file: Size) {
  @stack.frame.scope = @load(file)
  @test_file.fixture_modules.clear()
  for source in [file] + @project.conftests(file) {
    var holders = List<Holder>()
    @add_fixture_module(edit holders, source, [])
    @test_file.fixture_modules.push(holders)
  }
}

// Notes that other tests may have changed the things from `first` on, since their order isn't
// known.
fn Tracer.share(edit self, first: Id) {
  for id in first..@things.size {
    thing = copy @things[id]
    if thing.shape.is_mutable() { @touch(id, unknown(thing.node)) }
  }

  @real_code.activity += 1

  // What these lead to has to be worked out again, now that more is defined.
  for id in first..@things.size {
    if @things[id].shape is :function(_) | :class(_) and @things[id].touched is not none {
      @things[id].edit_value(thing => thing.touched = none)
    }
  }

  own = @instance?.id else return
  for slot, id in copy @state.slots {
    if slot.0 == own and id >= first and @is_scalar(id) {
      @state.slots[slot] = @make_opaque(@things[id].trace.blurred(@things[id].node))
    }
  }
}
