// Works out which classes have tests that a runner finds, in whichever file they're defined.
import ./discovery
import ./names
import ./namespaces { Id, Meaning, Namespaces }
import ./project { Project }
import ./standard
import ./syntax { Node, Place }

pub data Collection {
  // The classes that a runner collects, and those that they inherit from.
  classes: Set<Place> = Set(),

  // For each of those, the other files that have a collected subclass of it.
  heir_files: Map<Place, Set<Size>> = Map(),

  // The classes that unittest calls `runTest` on, and those whose `runTest` that is.
  default_runners: Set<Place> = Set(),
  default_owners: Set<Place> = Set(),
}

// A class and its ancestors.
data Family {
  lineage: List<Id>,  // Those that were read, in the order that Python searches them.
  is_test_case: Bool = false,
  may_be_test_case: Bool = false,
}

type Survey { namespaces: Namespaces, bases: Map<Id, List<Meaning>> = Map() }

pub fn Collection.new(project: Project) -> Collection {
  var collection = Collection {}, survey = Survey { namespaces: Namespaces.new(project) }
  for class in survey.namespaces.classes() {
    node = survey.namespaces.node(class)
    if not project.files[node.place.file].is_test_file { continue }
    family = survey.family_of(project, class)
    is_collected = family.may_be_test_case
      or node.text.starts_with("Test")
      or family.lineage.any(id => survey.namespaces.has_member(id, "__test__"))
    if is_collected { collection.add(survey.namespaces, family) }
  }

  for at, file in project.files {
    if not file.is_test_file and not file.path.ends_with("/__init__.py") { continue }
    for family in survey.test_cases_in(project, at) { collection.add(survey.namespaces, family) }
  }

  collection
}

// Returns the TestCases that a file defines at its top level, or imports.
fn Survey.test_cases_in(edit self, project: Project, file: Size) -> List<Family> {
  var found = List<Family>()
  for (name, class) in @namespaces.classes_met_by(project, file) {
    family = @family_of(project, class)
    is_own = @namespaces.node(class).place.file == file
    if family.is_test_case and (is_own or @namespaces.keeps(project, file, name, class)) {
      found.push(family)
    }
  }

  found
}

// A subclass may have put something else in a test's place.
fn has_other_test(namespaces: Namespaces, family: Family) -> Bool {
  var members = Map<Text, Node>()
  for class in reverse family.lineage {
    for (name, node) in namespaces.members_of(class) { members[name] = node }
  }

  members.any((_, node) => node.is_function() and discovery.is_test(node))
}

fn Collection.add(edit self, namespaces: Namespaces, family: Family) {
  heir = namespaces.node(family.lineage[0]).place
  for class in family.lineage {
    place = namespaces.node(class).place
    if place.file != heir.file { @heir_files.get_or_insert(place, Set()).add(heir.file) }

    // A test that's hidden by a later class gets a grade too.
    if @classes.add(place) {
      @classes.extend(namespaces.with_earlier(class).map(id => namespaces.node(id).place))
    }
  }

  definer =
    family.lineage.first_where(id => namespaces.has_member(id, discovery.default_test)) else return
  if family.may_be_test_case and not has_other_test(namespaces, family) {
    @default_runners.add(heir)
    @default_owners.add(namespaces.node(definer).place)
  }
}

fn Survey.family_of(edit self, project: Project, class: Id) -> Family {
  var family = Family { lineage: [] }, seen = Set.of([class])
  @add_ancestors(project, edit family, edit seen, class)
  family.lineage.reverse()
  family
}

// Works backward, so that a shared ancestor comes after all of its heirs.
fn Survey.add_ancestors(
  edit self,
  project: Project,
  edit family: Family,
  edit seen: Set<Id>,
  class: Id,
) {
  if not @bases.has(class) {
    bases = @namespaces.bases_of(project, class)
    @bases[class] = bases
  }

  is_for_tests = project.files[@namespaces.node(class).place.file].is_support
  for base in reverse copy @bases[class] {
    match base {
      :class(id) => if seen.add(id) { @add_ancestors(project, edit family, edit seen, id) }
      :other(_, dotted) => {
        if is_test_case(dotted) { family.is_test_case = true }
        if is_test_case(dotted) or (is_for_tests and not is_standard(dotted)) {
          family.may_be_test_case = true
        }
      }
    }
  }

  family.lineage.push(class)
}

// Whether a class that wasn't read is a TestCase, going by its name.
fn is_test_case(dotted: Str) -> Bool { names.last_part(dotted).ends_with("TestCase") }

fn is_standard(dotted: Str) -> Bool {
  standard.reach(dotted) is not none or standard.reach("builtins.{dotted}") is not none
}
