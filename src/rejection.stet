// Why a request didn't get `OK`. It has then changed nothing, unless it's `maybe_saved`.
import ./names { Name }

pub type Rejection =
  | sign_in_first
  | bad_token
  | try_later
  | forbidden
  | unknown_command
  | syntax(problem: Text)
  | unknown_feed
  | unknown_topic(name: Name)
  | cycle(members: List<Name>)  // Each depends on the next, and the last on the first.
  | in_use(by: Name)
  | not_yours(name: Name)  // The first topic of a tick that has none of its feed's own.
  | too_many_topics
  | outside_limit(name: Name)
  | not_base(name: Name)
  | not_saved    // The disk failed, or the change would leave too little memory (room.stet).
  | maybe_saved  // The store couldn't tell.

pub fn Rejection.reply(self) -> Text {
  match self {
    :sign_in_first => "ERR sign_in_first"
    :bad_token => "ERR bad_token"
    :try_later => "ERR try_later"
    :forbidden => "ERR forbidden"
    :unknown_command => "ERR unknown_command"
    :syntax(problem) => "ERR syntax {problem}"
    :unknown_feed => "ERR unknown_feed"
    :unknown_topic(name) => "ERR unknown_topic {name}"
    :cycle(members) => "ERR cycle {members.join(" ")}"
    :in_use(by) => "ERR in_use {by}"
    :not_yours(name) => "ERR not_yours {name}"
    :too_many_topics => "ERR too_many_topics"
    :outside_limit(name) => "ERR outside_limit {name}"
    :not_base(name) => "ERR not_base {name}"
    :not_saved => "ERR not_saved"
    :maybe_saved => "ERR maybe_saved"
  }
}
