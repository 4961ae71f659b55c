// What a person can be appointed to manage.
import ./names { Slug }
import ./rules { Source }

// It's written as its source is, or as "hotel:paris". The group's managers are its administrators.
pub type Post = office(Source) | hotel(Slug)

pub Post is Shown {
  fn text(self) -> Text {
    match self {
      :office(source) => "{source}"
      :hotel(id) => "hotel:{id}"
    }
  }
}

pub Post is FromText {
  fn read(text: Str) -> Post? {
    if text.strip_prefix("hotel:") is some(id) { return :hotel(try Slug.of(id)) }
    :office(try Source.read(text))
  }
}

test "a post reads back from its text" (post: Post) { expect Post.read("{post}") == post }
