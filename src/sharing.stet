// Lets neighboring elements of an inner array share a field's writes, where those are the same.
import ./model { FieldId, Run }
import ./startup { Span, Write }

// Returns the writes for a field that holds records. `by_run` has those for one element of each
// run.
pub fn array_writes(field: FieldId, runs: [Run], take by_run: List<List<Write>>) -> List<Write> {
  // This is the usual case. Moving its writes, and not copying them, keeps deep nesting quick.
  if runs.size == 1 {
    return over(by_run.remove(0), Span { field, first: 0, count: runs[0].end })
  }

  by_path = by_run.map(writes => writes.group_by(write => path_of(write)))
  var writes = List<Write>()
  for path in Set.of(by_path.flat_map(groups => groups.keys())) {
    writes.append(share(field, runs, by_path.map(groups => groups.get(path) else [])))
  }

  writes
}

// One record may be held in several places, so it takes all of these to say which field is written.
fn path_of(write: Write) -> List<Size> {
  write.within.map(span => span.field.index) + [write.field.index]
}

// The same, where all of the writes are to one inner field.
fn share(field: FieldId, runs: [Run], by_run: [List<Write>]) -> List<Write> {
  var writes = List<Write>(), first: Size = 0
  for at, run in runs {
    if at + 1 < runs.size and by_run[at + 1] == by_run[at] { continue }
    writes.append(over(by_run[at], Span { field, first, count: run.end - first }))
    first = run.end
  }

  writes
}

// Returns the same writes, made in each of the span's elements.
fn over(take writes: List<Write>, span: Span) -> List<Write> {
  for edit write in writes { write.within.push(span) }
  writes
}
