// The names that the header gives to things. Many are joined from two declared names, so they can
// clash in C though no declared names do.
import ./c_reserved
import ./encoding { Rule }
import ./model { Choice, Field, Firmware, Record }
import ./spelling { signed }

// A field as its C struct holds it.
pub data Member { name: Text, field: Field, rule: Rule }

// `rules` has a rule for each of the record's fields.
pub fn members(record: Record, rules: [Rule]) -> List<Member> {
  claim result.map(member => member.field) == record.fields
  claim every at, member in result { at < rules.size and member.rule == rules[at] }

  declared = Set.of(record.fields.map(field => field.name))
  List.filled_by(record.fields.size, at => {
    (field, rule) = (record.fields[at], rules[at])
    name = if rule is :original { field.name } else { stored_name(field.name, declared) }
    Member { name, field, rule }
  })
}

// A changed field is renamed, so that code which still reaches it directly doesn't compile. It
// can't take another field's declared name, even if that field is renamed too, or such code would
// compile.
fn stored_name(field_name: Str, declared: Set<Text>) -> Text {
  claim not declared.has(result)

  var name = "{field_name}_stored"
  while declared.has(name) { name.push('_') }
  name
}

pub fn option(choice: Choice, name: Str) -> Text { "{choice.name}_{name}" }

// In C11 an enum's constants have to fit in an int, which may have only 16 bits. Any other option
// is a macro.
pub fn is_macro(choice: Choice, code: u64) -> Bool {
  if choice.is_signed { i16.of(signed(code, choice.width)) is none } else { i16.of(code) is none }
}

// Returns the names of a field's getter and setter.
pub fn accessors(record: Record, field: Field) -> (Text, Text) {
  ("{record.name}_get_{field.name}", "{record.name}_set_{field.name}")
}

// `first` and `second` describe the two things that would have the name.
pub data Clash { name: Text, first: Text, second: Text }

const own_macros: List<Text> = ["ALLZERO_H", "ALLZERO_DEFINE"]

// The local names are here too, since one would hide an option without any error.
const own_names: List<Text> = [
  "allzero_startup", "az_e", "az_hidden", "az_hide", "az_i", "az_table", "az_value",
]

// What each name stands for.
type Scope { owners: Map<Text, Text> = Map() }

fn Scope.refuse_if_taken(self, name: Str, owner: Str) {
  if @owners.get(name) is some(first) { fail Clash { name, first, second: owner } }
}

fn Scope.declare(edit self, name: Str, owner: Str) {
  @refuse_if_taken(name, owner)
  @owners[name] = owner
}

// `members` has those of each record.
pub fn refuse_clashes(firmware: Firmware, members: [List<Member>]) fails Clash {
  // Keywords and macros have no scope, so even a struct's member can't have such a name.
  var everywhere = Scope {}
  for name in c_reserved.keywords { everywhere.declare(name, "a keyword") }
  for name in c_reserved.macros { everywhere.declare(name, "a standard macro") }
  for name in own_macros { everywhere.declare(name, "one of the header's own names") }

  var file = copy everywhere
  for name in own_names { file.declare(name, "one of the header's own names") }
  for name in c_reserved.types { file.declare(name, "a standard type") }
  for name in c_reserved.functions {
    // An extern may well be this very function.
    if not firmware.externs.has(name) { file.declare(name, "a standard function") }
  }

  for name in firmware.externs { file.declare(name, "an extern") }
  for instance in firmware.instances { file.declare(instance.name, "an instance") }
  for choice in firmware.choices {
    file.declare(choice.name, "a choice")
    for name, code in choice.codes {
      (joined, owner) = (option(choice, name), "option {name} of {choice.name}")
      file.declare(joined, owner)
      if is_macro(choice, code) { everywhere.declare(joined, owner) }
    }
  }

  for at, record in firmware.records {
    file.declare(record.name, "a record")
    for member in members[at] {
      everywhere.refuse_if_taken(member.name, "a field of {record.name}")
      if not member.field.is_plain() { continue }
      (getter, setter) = accessors(record, member.field)
      file.declare(getter, "the getter of {record.name}.{member.field.name}")
      file.declare(setter, "the setter of {record.name}.{member.field.name}")
    }
  }
}
