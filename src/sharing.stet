// Lets neighboring elements of an inner array share a field's writes, where those are the same.
import ./model { FieldId, Run }
import ./startup { Span, Write }
import ./well_formed { are_in_order, end_of_runs, start_of_run }

// Whether the writes make, in each element, just the ones that its run has.
pub spec fn spread(writes: [Write], field: FieldId, runs: [Run], by_run: [List<Write>]) -> Bool {
  by_run.size == runs.size
    and every write in writes { is_from(write, field, runs, by_run) }
    and every at, inner_writes in by_run {
      every inner in inner_writes {
        any write in writes { makes(write, field, runs, at, inner) }
      }
    }
}

// Whether each element that the write runs over has asked for it.
pub spec fn is_from(write: Write, field: FieldId, runs: [Run], by_run: [List<Write>]) -> Bool {
  write.within.last() is some(span)
    and span.field == field
    and span.count > 0
    and span.end() <= end_of_runs(runs)
    and every at, inner_writes in by_run {
      if span.meets(runs, at) { inner_writes.has(write.inside()) }
    }
}

// Whether the write makes `inner` in every element of one run.
pub spec fn makes(write: Write, field: FieldId, runs: [Run], at: Int, inner: Write) -> Bool {
  write.within.last() is some(span)
    and span.field == field
    and span.first <= start_of_run(runs, at)
    and start_of_run(runs, at + 1) <= span.end()
    and write.inside() == inner
}

// Returns the writes for a field that holds records. `by_run` has those for one element of each
// run.
pub fn array_writes(field: FieldId, runs: [Run], take by_run: List<List<Write>>) -> List<Write> {
  claim if are_in_order(runs) and (old by_run).size == runs.size {
    spread(result, field, runs, old by_run)
  }

  // This is the usual case. Moving its writes, and not copying them, keeps deep nesting quick.
  if runs.size == 1 {
    return over(by_run.remove(0), Span { field, first: 0, count: runs[0].end })
  }

  by_path = by_run.map(writes => writes.group_by(write => path_of(write)))
  paths = Set.of(by_path.flat_map(groups => groups.keys())).keys()
  prove every at, inner_writes in by_run {
    every inner in inner_writes { paths.has(path_of(inner)) }
  } by {
    prove by_path[at].keys().has(path_of(inner))
  }

  spec is_sound = are_in_order(runs) and by_run.size == runs.size
  var writes = List<Write>()
  for done, path in paths {
    invariant if is_sound {
      every write in writes { is_from(write, field, runs, by_run) }
    }

    invariant if is_sound {
      every at, inner_writes in by_run {
        every inner in inner_writes {
          if paths[..done].has(path_of(inner)) {
            any write in writes { makes(write, field, runs, at, inner) }
          }
        }
      }
    }

    found: List<List<Write>> = by_path.map(groups => groups.get(path) else [])
    prove every at, some_writes in found {
      every inner in some_writes { by_run[at].has(inner) }
    }

    prove every at, inner_writes in by_run {
      every inner in inner_writes { path_of(inner) != path or found[at].has(inner) }
    }

    writes.append(share(field, runs, found))
  }

  writes
}

// One record may be held in several places, so it takes all of these to say which field is written.
fn path_of(write: Write) -> List<Size> {
  write.within.map(span => span.field.index) + [write.field.index]
}

// The same, where all of the writes are to one inner field.
fn share(field: FieldId, runs: [Run], by_run: [List<Write>]) -> List<Write> {
  spec is_sound = are_in_order(runs) and by_run.size == runs.size
  claim if is_sound { spread(result, field, runs, by_run) }

  var writes = List<Write>(), first: Size = 0
  for at, run in runs {
    invariant if is_sound { first <= start_of_run(runs, at) }
    invariant if is_sound {
      every write in writes { is_from(write, field, runs, by_run) }
    }

    invariant if is_sound {
      every k in 0..at {
        if runs[k].end <= first {
          every inner in by_run[k] {
            any write in writes { makes(write, field, runs, k, inner) }
          }
        } else {
          at < runs.size and first <= start_of_run(runs, k) and by_run[k] == by_run[at]
        }
      }
    }

    if at + 1 < runs.size and by_run[at + 1] == by_run[at] { continue }
    writes.append(over(by_run[at], Span { field, first, count: run.end - first }))
    first = run.end
  }

  writes
}

// Returns the same writes, made in each of the span's elements.
fn over(take writes: List<Write>, span: Span) -> List<Write> {
  claim result.size == (old writes).size
  claim every at, write in result {
    write.within.last() == span and write.inside() == (old writes)[at]
  }

  for edit write in writes { write.within.push(span) }
  writes
}
