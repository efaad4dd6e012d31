// A person's request to withdraw a return, and whether it can be granted.
import json { Json }
import ./inbox
import ./ledger { Ledger }
import ./returns { Id }

data Request is Json { withdraw: Id }

pub fn request_file(id: Id) -> Text { "{json.encode(Request { withdraw: id })}\n" }

// The return that this inbox file asks to withdraw. It takes both a request's name and its
// contents, so a file of returns is never mistaken for one.
pub fn requested(name: Str, contents: [u8]) -> Id? {
  if not inbox.is_withdrawal(name) { return none }
  request = json.decode_strict<Request>(contents) catch _ { return none }
  request.withdraw
}

pub type Ruling = allowed | repeated | refused(message: Text)

pub fn ruling_on(books: Ledger, id: Str) -> Ruling {
  claim (result is :allowed)
    == (books.stage_of(id) is some(:waiting | :undeliverable(_) | :rejected))
  claim (result is :repeated) == (books.stage_of(id) is some(:withdrawn(_)))

  why = match books.stage_of(id) {
    some(:waiting | :undeliverable(_) | :rejected) => return :allowed
    some(:withdrawn(_)) => return :repeated
    some(:unconfirmed) => "it's being sent"
    some(:awaiting) => "it's awaiting a verdict"
    some(:accepted) => "it has been accepted"
    none => "no return with that id has been taken in"
  }

  :refused("{id} can't be withdrawn: {why}")
}
