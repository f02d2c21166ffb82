// What the bookkeeping program passes in.

// Something that money can be given for, such as "roof", which is a part of "building".
pub data Purpose {
  name: Text,
  // The purpose that this is a part of. There may be several at the top, which have none.
  parent: Text? = none,
}

// Why the input was refused. Each case has the name of the record that needs correcting.
pub type Problem =
  | duplicate_purpose(Text)
  | unknown_parent(purpose: Text, parent: Text)
  | circular_purpose(Text)

Problem is Shown {
  fn text(self) -> Text {
    match self {
      :duplicate_purpose(name) => "the purpose \"{name}\" is listed twice"
      :unknown_parent(purpose, parent) =>
        "the purpose \"{purpose}\" is a part of \"{parent}\", which isn't listed"
      :circular_purpose(name) => "the purpose \"{name}\" is a part of itself"
    }
  }
}
