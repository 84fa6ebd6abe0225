// A field for a short name, and the reading of what's typed in it.
import unicode
import ../rules/rock { Name, max_name_length }

pub view NameField(label: Str, edit text: Text, ...input) {
  <label>{label} <input maxlength={max_name_length} value={edit @text} .../></label>
}

pub fn name_in(text: Str) -> Name? { Name.of(Text(unicode.trim(text))) }
