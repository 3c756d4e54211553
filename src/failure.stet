// The ways that a run can fail. Each holds the message for the user.
pub type Failure = rejected(List<Text>) | bad_input(Text) | write_failed(Text)
