// Guesses whether a pipe's records are laid out in columns.
import ./pipes { Pipe }
import ./samples { Sample }
import ./tags

// Without columns, a sample's records with an end mark are just that much longer than those
// without.
pub fn has_columns(records: Pipe, all: [Sample]) -> Bool {
  padded = all.count(sample => {
    surplus = records.copies(sample.number).sum(at => {
      field = tags.until_next_tag(records.text, at)
      if tags.find_end_mark(field) is none { -field.size } else { field.size - tags.end_mark.size }
    })

    surplus != 0
  })

  2 * padded >= all.size
}
