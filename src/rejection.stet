// Why a request was refused. A refused request changes nothing.

pub type Rejection =
  | sign_in_first
  | bad_token
  | try_later
  | forbidden
  | unknown_command
  | syntax(problem: Text)
  | too_many_topics

pub fn Rejection.reply(self) -> Text {
  match self {
    :sign_in_first => "ERR sign_in_first"
    :bad_token => "ERR bad_token"
    :try_later => "ERR try_later"
    :forbidden => "ERR forbidden"
    :unknown_command => "ERR unknown_command"
    :syntax(problem) => "ERR syntax {problem}"
    :too_many_topics => "ERR too_many_topics"
  }
}
