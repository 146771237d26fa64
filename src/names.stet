// The name of an account or a shop.
import error

pub type Name = Text where 1 <= it.char_count() <= 100

// A stored name may be blank and still has to be read, so only a new one has to be this.
type NewName = Name where not it.is_blank()

pub fn check_new(name: Name) {
  _ = error.check_field("name", NewName.of(name), "can't be blank")
}
