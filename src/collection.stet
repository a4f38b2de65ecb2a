// Works out which classes have tests that a runner finds, in whichever file they're defined.
import ./names
import ./namespaces { Id, Meaning, Namespaces }
import ./project { Project }
import ./standard
import ./syntax { Place }

pub data Collection {
  // The classes that a runner collects, and those that they inherit from.
  classes: Set<Place> = Set(),

  // For each of those, the other files that have a collected subclass of it.
  heir_files: Map<Place, Set<Size>> = Map(),
}

// A class and its ancestors.
data Family {
  lineage: List<Id>,  // Those that were read, in the order that Python searches them.
  may_be_test_case: Bool,
}

type Survey { namespaces: Namespaces, bases: Map<Id, List<Meaning>> = Map() }

pub fn Collection.new(project: Project) -> Collection {
  var collection = Collection {}, survey = Survey { namespaces: Namespaces.new(project) }
  for class in survey.namespaces.classes() {
    node = survey.namespaces.node(class)
    if not project.files[node.place.file].is_test_file { continue }
    family = survey.family_of(project, class)
    is_collected = family.may_be_test_case
      or node.text.starts_with("Test")
      or family.lineage.any(id => survey.namespaces.has_member(id, "__test__"))
    if is_collected { collection.add(survey.namespaces, family) }
  }

  collection
}

fn Collection.add(edit self, namespaces: Namespaces, family: Family) {
  file = namespaces.node(family.lineage[0]).place.file
  for class in family.lineage {
    place = namespaces.node(class).place
    if place.file != file { @heir_files.get_or_insert(place, Set()).add(file) }

    // A test that's hidden by a later class gets a grade too.
    if @classes.add(place) {
      @classes.extend(namespaces.with_earlier(class).map(id => namespaces.node(id).place))
    }
  }
}

fn Survey.family_of(edit self, project: Project, class: Id) -> Family {
  var family = Family { lineage: [], may_be_test_case: false }, seen = Set.of([class])
  @add_ancestors(project, edit family, edit seen, class)
  family.lineage.reverse()
  family
}

// Works backward, so that a shared ancestor comes after all of its heirs.
fn Survey.add_ancestors(
  edit self,
  project: Project,
  edit family: Family,
  edit seen: Set<Id>,
  class: Id,
) {
  if not @bases.has(class) {
    bases = @namespaces.bases_of(project, class)
    @bases[class] = bases
  }

  is_for_tests = project.files[@namespaces.node(class).place.file].is_support
  for base in reverse copy @bases[class] {
    match base {
      :class(id) => if seen.add(id) { @add_ancestors(project, edit family, edit seen, id) }
      :other(_, dotted) => if is_test_case(dotted) or (is_for_tests and not is_standard(dotted)) {
        family.may_be_test_case = true
      }
    }
  }

  family.lineage.push(class)
}

// Whether a class that wasn't read is a TestCase, going by its name.
fn is_test_case(dotted: Str) -> Bool { names.last_part(dotted).ends_with("TestCase") }

fn is_standard(dotted: Str) -> Bool {
  standard.reach(dotted) is not none or standard.reach("builtins.{dotted}") is not none
}
