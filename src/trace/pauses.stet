// Follows a generator that pauses once at a `yield`, as a fixture or a `contextmanager` does.
part of tracer

// A generator's first `yield`, and how everything stood there.
data Pause { value: Id, state: Tracer }

// What a generator gave to the code that runs during its pause.
data Yielded { value: Id, clauses: List<Clause> = [] }

// Follows all of a generator for its checks, and then goes back to how things stood at its `yield`.
fn Tracer.follow_to_yield(edit self, id: Id, function: Function, call: Call) -> Yielded {
  outer_pauses = replace(edit @stack.pauses, [])
  (was_live, selection) = (@is_live, @state.selection)
  was_tearing_down = @progress.is_tearing_down
  _ = @follow(id, function, call, true)
  @progress.is_tearing_down = was_tearing_down
  var pauses = replace(edit @stack.pauses, outer_pauses)
  if pauses.size != 1 {
    if not pauses.is_empty() {
      @is_live = was_live
      @state.selection = selection
    }

    return Yielded { value: @derive(call.node, pauses.map(pause => pause.value)) }
  }

  Pause { value, state } = pauses.pop() else panic("there's one")
  var paused = state
  inner_guards = paused.blocks.guards.split_off(@blocks.guards.size)
  @go_back_to_yield(paused)
  Yielded { value, clauses: inner_guards.reversed().flat_map(guard => guard.clauses) }
}

// Real code runs during the pause, and may get at anything that the generator has.
fn Tracer.evaluate_yield(edit self, node: Node) -> Id {
  value = if node.find(:subject) is some(subject) {
    @evaluate(subject)
  } else {
    @make(:literal(:nothing), node)
  }

  if not @is_live { return value }
  var earlier = replace(edit @stack.pauses, [])
  earlier.push(Pause { value, state: self })
  @stack.pauses = earlier

  @progress.is_tearing_down = true
  by = real(node)
  @act(by)
  @note_run(by)
  @recent = Recent {}
  @touch(value, by)
  for id in @state.slots.values() { @touch(id, by) }
  @make_opaque(by)
}
