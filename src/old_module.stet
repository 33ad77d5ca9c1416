// The calls that we make to the old Python module, legacy/email_styles.py. old_module.py answers
// them.
import glue

pub port OldModule {
  // Returns the sheet as the old module would shorten it.
  merge(sheet: Str) readonly -> Text fails glue.LibraryError
}
