// Why a request was refused. A refused request changes nothing.

pub type Rejection = unknown_command | syntax(problem: Text) | too_many_topics

pub fn Rejection.reply(self) -> Text {
  match self {
    :unknown_command => "ERR unknown_command"
    :syntax(problem) => "ERR syntax {problem}"
    :too_many_topics => "ERR too_many_topics"
  }
}
