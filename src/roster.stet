// Works out which classes have tests that a runner finds, in whichever file they're defined, and
// where their subclasses are. It goes by how the files are written, before any test is traced.
import ./discovery { Test }
import ./names
import ./namespaces { Id, Referent, Namespaces }
import ./project { Project }
import ./standard
import ./syntax { Node, Place }

pub type Roster {
  // The classes that a runner may collect, and those that they inherit from.
  classes: Set<Place> = Set(),

  // Subclasses in other files are found in two ways, since each finds some that the other misses.
  // By import, a subclass is found at any depth and under any name, but only if it may be collected
  // and its imports can be resolved. By name, any direct subclass is found, even in a helper that
  // no test file is seen to use, but so is one of a namesake.
  heirs_by_import: Map<Place, Set<Size>> = Map(),
  heirs_by_name: Map<Text, Set<Size>> = Map(),

  // The classes that unittest calls `runTest` on, and those whose `runTest` that is.
  default_runners: Set<Place> = Set(),
  default_owners: Set<Place> = Set(),
}

// What a runner goes by to collect a class. A sign that it inherits counts as its own.
//
// There are two rules, since their mistakes cost different things. A test that isn't listed is
// never seen, so listing takes any sign. A test that doesn't run mustn't be effective, so grading
// also heeds the signs against, which need the values that only the tracer has.
pub data Signs {
  has_test_name: Bool,
  may_be_test_case: Bool,
  test_flag: Bool?,  // It's none without a `__test__`, and true unless that's seen to be false.
}

pub fn has_test_name(class: Node) -> Bool { class.text.starts_with("Test") }

// The rule for listing.
fn Signs.may_be_collected(self) -> Bool {
  @test_flag is not none or @may_be_test_case or @has_test_name
}

// The rule for grading. pytest leaves out a plain class that has an `__init__`.
pub fn Signs.is_collected(self, has_init: Bool) -> Bool {
  @test_flag else (@may_be_test_case or (@has_test_name and not has_init))
}

// A class and its ancestors.
data Family {
  lineage: List<Id>,  // Those that were read, in the order that Python searches them.
  is_test_case: Bool = false,
  may_be_test_case: Bool = false,
}

type Survey { namespaces: Namespaces, bases: Map<Id, List<Referent>> = Map() }

pub fn Roster.new(project: Project) -> Roster {
  var roster = Roster {}, survey = Survey { namespaces: Namespaces.new(project) }
  for class in survey.namespaces.classes() {
    node = survey.namespaces.node(class)
    if not project.files[node.place.file].is_test_file { continue }
    family = survey.family_of(project, class)
    has_flag = family.lineage.any(id => survey.namespaces.has_member(id, "__test__"))
    signs = Signs {
      has_test_name: has_test_name(node),
      may_be_test_case: family.may_be_test_case,
      test_flag: if has_flag { some(true) } else { none },
    }

    if signs.may_be_collected() { roster.add(survey.namespaces, family) }
  }

  for at, file in project.files {
    for name in borrowed_bases(file.tree.root) {
      roster.heirs_by_name.get_or_insert(name, Set()).add(at)
    }

    if not file.is_test_file and not file.path.ends_with("/__init__.py") { continue }
    for family in survey.test_cases_in(project, at) { roster.add(survey.namespaces, family) }
  }

  roster
}

// Elsewhere than in a test file, a test runs only if its class is collected or inherited.
pub fn Roster.lists(self, found: Test, is_in_test_file: Bool) -> Bool {
  class = found.class else return is_in_test_file
  if found.function.text == discovery.default_test { return @default_owners.has(class.place) }
  is_in_test_file or @classes.has(class.place) or @is_extended_elsewhere(class)
}

pub fn Roster.runs_default_test(self, class: Node) -> Bool { @default_runners.has(class.place) }

// Whether a class may have a subclass in another file.
pub fn Roster.is_extended_elsewhere(self, class: Node) -> Bool {
  @heirs_by_import.has(class.place)
    or (@heirs_by_name.get(class.text) is some(files)
      and files.any(file => file != class.place.file))
}

// Returns those files. Their order decides whose teardown the evidence quotes.
pub fn Roster.files_extending(self, class: Node) -> List<Size> {
  var files = @heirs_by_name.get(class.text) else Set()
  if @heirs_by_import.get(class.place) is some(more) { files.add_all(more) }
  files.keys().filter(file => file != class.place.file)
}

// Returns the names that a file uses as bases, where it has no such class of its own.
fn borrowed_bases(module: Node) -> List<Text> {
  var bases = List<Text>(), defined = Set<Text>(), originals = Map<Text, Text>()
  syntax.walk(module, node => {
    if node.kind is :alias {
      (name, given) = syntax.alias_names(node)
      originals[given] = name
    } else if node.kind is :class_def {
      for base in node.all(:base) {
        name = base.last_name()
        if base.kind is :attribute or not defined.has(name) {
          bases.push(originals.get(name) else name)
        }
      }

      defined.add(node.text)
    }

    true
  })

  bases
}

// Returns the TestCases that a file defines at its top level, or imports.
fn Survey.test_cases_in(edit self, project: Project, file: Size) -> List<Family> {
  var found = List<Family>()
  for (name, class) in @namespaces.classes_met_by(project, file) {
    family = @family_of(project, class)
    is_own = @namespaces.node(class).place.file == file
    if family.is_test_case and (is_own or @namespaces.keeps(project, file, name, class)) {
      found.push(family)
    }
  }

  found
}

// A subclass may have put something else in a test's place.
fn has_other_test(namespaces: Namespaces, family: Family) -> Bool {
  var members = Map<Text, Node>()
  for class in reverse family.lineage {
    for (name, node) in namespaces.members_of(class) { members[name] = node }
  }

  members.any((_, node) => node.is_function() and discovery.is_test(node))
}

fn Roster.add(edit self, namespaces: Namespaces, family: Family) {
  heir = namespaces.node(family.lineage[0]).place
  for class in family.lineage {
    place = namespaces.node(class).place
    if place.file != heir.file { @heirs_by_import.get_or_insert(place, Set()).add(heir.file) }

    // A test that's hidden by a later class gets a grade too.
    if @classes.add(place) {
      @classes.extend(namespaces.with_earlier(class).map(id => namespaces.node(id).place))
    }
  }

  definer =
    family.lineage.first_where(id => namespaces.has_member(id, discovery.default_test)) else return
  if family.may_be_test_case and not has_other_test(namespaces, family) {
    @default_runners.add(heir)
    @default_owners.add(namespaces.node(definer).place)
  }
}

fn Survey.family_of(edit self, project: Project, class: Id) -> Family {
  var family = Family { lineage: [] }, seen = Set.of([class])
  @add_ancestors(project, edit family, edit seen, class)
  family.lineage.reverse()
  family
}

// Works backward, so that a shared ancestor comes after all of its heirs.
fn Survey.add_ancestors(
  edit self,
  project: Project,
  edit family: Family,
  edit seen: Set<Id>,
  class: Id,
) {
  if not @bases.has(class) {
    bases = @namespaces.bases_of(project, class)
    @bases[class] = bases
  }

  is_for_tests = project.files[@namespaces.node(class).place.file].is_support
  for base in reverse copy @bases[class] {
    match base {
      :class(id) => if seen.add(id) { @add_ancestors(project, edit family, edit seen, id) }
      :other(_, dotted) => {
        if is_test_case(dotted) { family.is_test_case = true }
        if is_test_case(dotted) or (is_for_tests and not is_standard(dotted)) {
          family.may_be_test_case = true
        }
      }
    }
  }

  family.lineage.push(class)
}

// Whether a class that wasn't read is a TestCase, going by its name.
fn is_test_case(dotted: Str) -> Bool { names.last_part(dotted).ends_with("TestCase") }

fn is_standard(dotted: Str) -> Bool {
  standard.access(dotted) is not none or standard.access("builtins.{dotted}") is not none
}
