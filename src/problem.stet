// What's wrong with an input, in words for the person who made it.
pub data Problem { message: Text }

pub fn refuse(take message: Text) -> never { fail Problem { message } }
