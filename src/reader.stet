// Reads files of routines into one listing.
import ./includes { Identity, Sources }
import ./listing { Listing }
import ./routines { Routines }
import ./scope { Spacing }
import ./source { Form, Mistake }

pub type Reader { sources: Sources, routines: Routines }

pub fn Reader.new(spacing: Spacing = :packed, take folders: List<Text> = []) -> Reader {
  Reader { sources: Sources(folders), routines: Routines(spacing) }
}

pub fn Reader.add_file(edit self, file: Str, contents: [u8], form: Form, identity: Identity? = none)
    fails Mistake {
  @sources.each_statement(file, contents, form, identity, statement => @routines.add(statement))
  @routines.end_input()
}

pub fn Reader.finish(take self) -> Listing {
  Reader { sources, routines } = take self
  routines.finish(sources.names())
}

// Words a mistake that `add_file` failed with.
pub fn Reader.message_for(self, found: Mistake) -> Text {
  "{@sources.names()[found.file]}:{found.line}: {found.message}"
}
