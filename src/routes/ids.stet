// The id at the end of a PUT's path, which its sender chooses.
import error
import ../names { Slug }

// A path whose `Slug` doesn't fit gets 404, which is only right for something that has to exist
// already. So a PUT takes its own id as a `Str`, and passes it here.
pub fn own_id(written: Str) -> Slug {
  error.check_field("id", Slug.of(written), "must be 1 to 64 of a-z, 0-9, - and _")
}
