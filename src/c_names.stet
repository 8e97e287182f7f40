// The names that the header gives to things.
import ./encoding { Rule }
import ./model { Field, Record }

// A field as its C struct holds it.
pub data Member { name: Text, field: Field, rule: Rule }

// `rules` has a rule for each of the record's fields.
pub fn members(record: Record, rules: [Rule]) -> List<Member> {
  declared = Set.of(record.fields.map(field => field.name))
  List.filled_by(record.fields.size, at => {
    (field, rule) = (record.fields[at], rules[at])
    name = if rule is :original { field.name } else { stored_name(field.name, declared) }
    Member { name, field, rule }
  })
}

// A changed field is renamed, so that code which still reaches it directly doesn't compile. It
// can't take another field's declared name, even if that field is renamed too, or such code would
// compile.
fn stored_name(field_name: Str, declared: Set<Text>) -> Text {
  claim not declared.has(result)

  var name = "{field_name}_stored"
  while declared.has(name) { name.push('_') }
  name
}
