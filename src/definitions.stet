// What the back office says that a topic is.
import ./amounts { Amount }

pub type Definition =
  | fixed(amount: Amount)  // A figure that holds until the office changes it, such as a margin.
