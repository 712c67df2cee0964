// A change that the back office makes to the catalog.
import ./definitions { Definition }
import ./limits { Limit }
import ./names { Name }

pub type Change =
  | define(name: Name, definition: Definition)
  | drop(name: Name)
  | limit(name: Name, limit: Limit?)  // With none, it removes the topic's limit.
